.neighbors > li { flex-wrap: nowrap; align-items: start }
input { flex: none; width: 1.4rem; height: 1.4rem }
.row { --gap: .1rem .6rem }
a { font-weight: 600 }
.alert { margin-top: .5rem }
a, small { white-space: normal }
