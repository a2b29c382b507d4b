.room { position: relative; isolation: isolate; display: grid; align-content: end; min-height: 26rem }
.guests { display: grid; grid-template-columns: repeat(4, minmax(0, 1fr)); justify-items: center }
.guest { position: relative; width: min(94%, 12rem) }
