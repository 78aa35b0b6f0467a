// The page's layout.
import ./page/show
import ./page/stage { Stage }

view Page() {
  <main>
    <Stage/>
    if show.has_gpu == false {
      <p role="alert">"This page needs a browser that has WebGPU."</p>
    }
  </main>
}
