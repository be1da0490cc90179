.night-notice { display: flex; flex-wrap: wrap; gap: 8px 16px; align-items: center; justify-content: space-between; margin: 0 20px 12px }
p { margin: 0 }

@media (max-width: 1100px) {
  .night-notice { margin-inline: 10px }
}
