<style>
@page { margin: 0.8in }
body { font: 12pt/1.5 Georgia, serif; max-width: 32em; margin: auto }
p:has(+ figure) { break-after: avoid }
</style>
