.choices { display: grid; gap: 2px }
.choices :global(button) { justify-content: start }
