.merging { width: 40rem }
h2, p { margin: 0 }
li { flex-wrap: nowrap }
li > button { flex: none }
.summary { display: grid; flex: 1; justify-items: start; gap: 0.15rem; min-width: 0 }
.words, .option, small { overflow-wrap: anywhere; white-space: normal }
.option { max-width: 34rem; padding-block: 0.45rem }
