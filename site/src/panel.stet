// The controls and figures beside the vault.
import icons { Icon }
import ./examples { Example }
import ./studio

pub view Panel() {
  <div class="panel">
    <DrawingTools/>
    <Tally/>
  </div>
}

view DrawingTools() {
  <section aria-label="The drawing">
    <div class="buttons">
      <button disabled={not studio.can_undo} on.click={studio.go_back()}>
        <Icon name={icons.undo_2}/>"Undo"
      </button>
      <button disabled={not studio.can_redo} on.click={studio.go_forward()}>
        <Icon name={icons.redo_2}/>"Redo"
      </button>
      <button disabled={studio.current.is_empty()} on.click={studio.clear()}>
        <Icon name={icons.eraser}/>"Clear"
      </button>
    </div>
    <div class="examples" role="group" aria-label="Examples">
      <span class="muted">"Or try"</span>
      for example in Example.all {
        <button class="ghost small" on.click={studio.show(example)}>{example.label}</button>
      }
    </div>
  </section>
}

view Tally() {
  live mirrors = studio.pieces.size - studio.misfit_count
  live rays =
    studio.pieces.sum(piece => if piece.mirror.fits { piece.mirror.facets.size } else { 0 })

  <section aria-label="The count">
    <dl class="tally">
      <div><dt>"Arcs"</dt><dd>{studio.pieces.size}</dd></div>
      <div><dt>"Mirrors"</dt><dd>{@mirrors}</dd></div>
      <div><dt>"Rays"</dt><dd>{@rays.with_commas()}</dd></div>
    </dl>
    <p class="misfits" role="status">{misfit_notice(studio.misfit_count)}</p>
  </section>
}

fn misfit_notice(count: Int) -> Text {
  match count {
    0 => ""
    1 => "1 arc stays dark, since its mirror won’t fit in the vault. Try further from the wall."
    else => "{count} arcs stay dark, since their mirrors won’t fit in the vault. Try further from the wall."
  }
}
