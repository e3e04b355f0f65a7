.faulty-valves :is(strong, small) { white-space: normal }
.faulty-valves > li > div { flex: 1 1 14rem }
.faulty-valves > li > button { min-height: 3rem }
.pair { margin-top: 1rem }
