// The first screen.
import ./layout { Shell }
import ./network_map { NetworkMap }

view HomeScreen() at "/" in Shell {
  <main class="flow"><h1>"Today"</h1><NetworkMap shut={[]}/></main>
}
