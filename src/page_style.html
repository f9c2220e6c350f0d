<style>
  body { font: 1.125rem/1.4 system-ui, sans-serif; color: #10222e; max-width: 48rem; margin: auto; padding: 1rem; overflow-wrap: anywhere }
  h2 { font-size: 1.25rem }
  article { border: 2px solid #0b5c8a; border-radius: .5rem; padding: 0 1rem; margin: 1rem 0 }
  dl, form { display: flex; flex-wrap: wrap; gap: .75rem 1.5rem; align-items: center; margin: 1rem 0 }
  dt { font-size: .875rem }
  dd { margin: 0; font-weight: bold; font-variant-numeric: tabular-nums }
  table { width: 100%; border-collapse: collapse; font-variant-numeric: tabular-nums }
  th, td { padding: .4rem .5rem; border-bottom: 1px solid #b7c7d1; text-align: left }
  th, td:not(:nth-child(4)) { overflow-wrap: normal }
  input, button { font: inherit; padding: .6rem }
  input[type=radio] { width: 1.5rem; height: 1.5rem; vertical-align: bottom }
  button { color: white; background: #0b5c8a; border: 0; border-radius: .25rem; padding: .7rem 1.2rem }
</style>
