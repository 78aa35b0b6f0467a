// The choice of experiment, and of how fast time runs.
import ../scenes { Scene }
import ./show { Speed }

pub view Experiments() {
  <section>
    <h2>"Start over with"</h2>
    <div class="experiments">
      for scene in Scene.all {
        <button class="small" on.click={show.start(scene)}>{scene.title}</button>
      }
    </div>
  </section>
}

pub view Speeds() {
  <section>
    <h2>"Time"</h2>
    <div class="segmented" role="group" aria-label="Speed">
      for speed in Speed.all {
        <button
          aria-pressed={speed == show.speed}
          disabled={show.is_looking_back}
          on.click={show.set_speed(speed)}
        >
          {speed.title}
        </button>
      }
    </div>
  </section>
}
