// A game about trying to hold a wet salmon.
import widgets/toasts
import ./boards { Advice, SlimeBoard, TrickBoard }
import ./stage { Stage }

view Page() {
  <main class="dark">
    <header>
      <hgroup>
        <h1>"A Very Slippery Salmon"</h1>
        <p>"Fishmongers make it look simple."</p>
      </hgroup>
    </header>
    <div class="play">
      <Stage/>
      <Advice/>
    </div>
    <aside>
      <TrickBoard/>
      <SlimeBoard/>
    </aside>
    <toasts.ToastList/>
  </main>
}
