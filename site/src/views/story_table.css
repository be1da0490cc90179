.headline { display: block; font: 700 1.05rem/1.25 var(--font-serif); text-align: start; white-space: normal; overflow-wrap: anywhere }
button.headline:hover { text-decoration: underline }
small { display: block; color: var(--muted-foreground); white-space: normal }
.topic { padding: 2px 8px; border-radius: 99px; background: var(--topic-fill); color: var(--topic-ink); font-size: 0.8rem }
.when { white-space: normal }
