<style>
header { display: flex; flex-direction: column; box-sizing: border-box; max-height: 7.3in; padding-top: 0.8in }
header h1, header p { flex: none; margin-top: 0 }
header img { flex: 0 1 auto; min-height: 0; max-width: 100%; max-height: 2.5in; margin: 0 auto 16pt; object-fit: contain }
</style>
