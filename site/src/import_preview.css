#totals { display: grid; grid-template-columns: repeat(auto-fit, minmax(7.5rem, 1fr)) }
.fact { flex-wrap: wrap }
.fact > span { flex: 0 0 13rem }
.fact > strong { flex: 1 1 14rem }
#ignored { overflow-wrap: anywhere }
