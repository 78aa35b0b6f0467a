// The page's layout.
import ./page/controls { Experiments, Speeds }
import ./page/editor { Editor }
import ./page/ledger { Ledger }
import ./page/looking_back { LookingBack }
import ./page/show
import ./page/stage { Stage }
import ./page/strip { Strip }
import ./page/tray { Tray }

view Page() {
  <main class="dark" class.in-the-past={show.is_looking_back}>
    <Stage/>
    <header>
      <h1>"Shepherds of the Rings"</h1>
      if show.has_gpu == false {
        <p role="alert">"This page needs a browser that has WebGPU."</p>
      } else {
        <p>{show.hint}</p>
      }
    </header>
    <LookingBack/>
    <Strip/>
    <aside>
      <Tray/>
      <Speeds/>
      <Experiments/>
      <Editor/>
      <Ledger/>
    </aside>
  </main>
}
