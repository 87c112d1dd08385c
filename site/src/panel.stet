// The controls and figures beside the vault.
import ./studio

pub view Panel() {
  <div class="panel">
    <Tally/>
  </div>
}

view Tally() {
  live mirrors = studio.pieces.size - studio.misfit_count
  live rays =
    studio.pieces.sum(piece => if piece.mirror.fits { piece.mirror.facets.size } else { 0 })

  <section aria-label="The count">
    <dl class="tally">
      <div><dt>"Arcs"</dt><dd>{studio.pieces.size}</dd></div>
      <div><dt>"Mirrors"</dt><dd>{@mirrors}</dd></div>
      <div><dt>"Rays"</dt><dd>{@rays.with_commas()}</dd></div>
    </dl>
    <p class="misfits" role="status">{misfit_notice(studio.misfit_count)}</p>
  </section>
}

fn misfit_notice(count: Int) -> Text {
  match count {
    0 => ""
    1 => "1 arc stays dark, since its mirror won’t fit in the vault. Try further from the wall."
    else => "{count} arcs stay dark, since their mirrors won’t fit in the vault. Try further from the wall."
  }
}
