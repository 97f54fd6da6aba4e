.alert { flex-wrap: wrap; align-items: center; margin: 0 }
.alert > span { flex: 1 1 100% }
