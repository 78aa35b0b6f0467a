// Shows where all of the ice is.
import ./survey

pub view Ledger() {
  census = survey.census else return
  total = census.in_rings() + census.on_moons() + census.fallen + census.escaped

  <section class="ledger">
    <h2>"Where the ice is"</h2>
    <dl>
      <Share label="In the rings" chunks={census.in_rings()} total={total}/>
      <Share label="On moons" chunks={census.on_moons()} total={total}/>
      <Share label="Fallen" chunks={census.fallen} total={total}/>
      <Share label="Escaped" chunks={census.escaped} total={total}/>
      <div class="total"><dt>"In all"</dt><dd>{total.with_commas()}</dd></div>
    </dl>
  </section>
}

view Share(label: Str, chunks: Int, total: Int) {
  <div style.background-size="{100.0 * F64(chunks) / F64(total)}% 2px">
    <dt>{label}</dt>
    <dd>{chunks.with_commas()}</dd>
  </div>
}
