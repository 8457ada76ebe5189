.cards.requests { grid-template-columns: repeat(auto-fill, minmax(min(100%, 26rem), 1fr)) }
.row { flex-wrap: nowrap; align-items: start }
