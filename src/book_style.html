<style>
@page { size: 6in 9in; margin: 0.8in; @bottom-center { content: counter(page) } }
@page :first { @bottom-center { content: none } }
body { font: 12pt/1.5 Georgia, serif; max-width: 32em; margin: auto }
header { text-align: center; padding-top: 2in }
nav, section { break-before: page; padding-top: 0.8in }
h2 { text-align: center; font-weight: normal; margin-bottom: 2em }
h2 small { display: block; font-variant: small-caps }
section p { margin: 0; text-align: justify }
section p + p { text-indent: 1.5em }
</style>
