<style>
figure { display: flex; flex-direction: column; max-height: 7in; margin: 0.15in 0; break-inside: avoid; text-align: center }
figure img { flex: 0 1 auto; align-self: center; min-height: 0; max-width: 100%; max-height: 6in; object-fit: contain }
figcaption { flex: none; padding-top: 0.5em; font-size: 10pt }
</style>
