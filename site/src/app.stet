// A game about trying to hold a wet salmon.
import ./stage { Stage }

view Page() {
  <main class="dark">
    <header><h1>"A Very Slippery Salmon"</h1></header>
    <Stage/>
  </main>
}
