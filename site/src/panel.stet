// The controls and figures beside the vault.
import icons { Icon }
import ./address
import ./examples { Example }
import ./hand
import ./lens
import ./picture
import ./plan
import ./sky
import ./stroke { Kind }
import ./studio
import ./sun

pub view Panel() {
  <div
    class="panel"
    class.held={hand.panel_height is not none}
    style.height={if hand.panel_height is some(height) { "{height}px" }}
  >
    <DrawingTools/>
    <SunTools/>
    <Tally/>
    <Workings/>
    <Sharing/>
  </div>
}

view DrawingTools() {
  <section aria-label="The drawing">
    <Kinds/>
    <div class="buttons">
      <button disabled={not studio.can_undo} on.click={studio.go_back()}>
        <Icon name={icons.undo_2}/>"Undo"
      </button>
      <button disabled={not studio.can_redo} on.click={studio.go_forward()}>
        <Icon name={icons.redo_2}/>"Redo"
      </button>
      <button disabled={studio.current.is_empty()} on.click={studio.clear()}>
        <Icon name={icons.eraser}/>"Clear"
      </button>
    </div>
    <div class="examples" role="group" aria-label="Examples">
      <span class="muted">"Or try"</span>
      for example in Example.all {
        <button
          class="ghost small"
          on.click={
            studio.show_example(example)
            sky.return_to_noon()
          }
        >
          {example.label}
        </button>
      }
    </div>
  </section>
}

view Kinds() {
  <div class="kinds">
    <div class="segmented" role="group" aria-label="The next stroke">
      for kind in Kind.all {
        <button aria-pressed={hand.next_kind == kind} on.click={hand.choose(kind)}>
          {kind.label}
        </button>
      }
    </div>
    for kind in [Kind.crisp, Kind.glow] {
      <button class="small" disabled={studio.current.is_all(kind)} on.click={studio.make_all(kind)}>
        "Make all {kind.name}"
      </button>
    }
  </div>
}

view SunTools() {
  <section aria-label="The sun">
    <p class="hour">
      <strong>{sun.clock_text(sky.time)}</strong>
      <span>
        if sky.is_noon {
          "In focus. Drag the sun to melt it."
        } else {
          "The mirrors were shaped for noon."
        }
      </span>
    </p>
    <input
      type="range"
      aria-label="Time of day"
      aria-valuetext={sun.clock_text(sky.time)}
      min={sun.dawn}
      max={sun.dusk}
      step="5"
      value={sky.time}
      on.input={sky.set(value)}
    />
    <div class="buttons">
      <button on.click={if sky.is_day_passing { sky.stop() } else { sky.play_day() }}>
        if sky.is_day_passing {
          <Icon name={icons.pause}/>"Stop the sun"
        } else {
          <Icon name={icons.play}/>"Let a day pass"
        }
      </button>
      <button
        class.primary={not sky.is_noon}
        disabled={sky.is_noon}
        on.click={sky.return_to_noon()}
      >
        <Icon name={icons.sun}/>"Back to noon"
      </button>
    </div>
  </section>
}

view Tally() {
  live mirrors = studio.pieces.size - studio.misfit_count

  <section aria-label="The count">
    <dl class="tally">
      <div><dt>"Arcs"</dt><dd>{studio.pieces.size}</dd></div>
      <div><dt>"Mirrors"</dt><dd>{@mirrors}</dd></div>
      <div><dt>"Rays"</dt><dd>{plan.ray_count(studio.pieces).with_commas()}</dd></div>
    </dl>
    <p class="misfits" role="status">{misfit_notice(studio.misfit_count)}</p>
  </section>
}

fn misfit_notice(count: Int) -> Text {
  match count {
    0 => ""
    1 => "The mirror for 1 marked arc won’t fit in the vault. Try further from the wall."
    else => "The mirrors for {count} marked arcs won’t fit in the vault. Try further from the wall."
  }
}

view Workings() {
  <section aria-label="What to show">
    <div class="switches">
      <label>
        <input
          type="checkbox"
          role="switch"
          checked={lens.shows_mirrors}
          on.change={lens.show_mirrors(checked)}
        />
        "Show mirrors"
      </label>
      <label>
        <input
          type="checkbox"
          role="switch"
          checked={lens.shows_workings}
          on.change={lens.show_workings(checked)}
        />
        "Follow one ray"
      </label>
    </div>
    if lens.followed is some(followed) {
      <input
        type="range"
        aria-label="Ray to follow"
        aria-valuetext={followed.story()}
        min="0"
        max={lens.last_stop}
        value={lens.stop}
        on.input={lens.follow(value)}
      />
      <p class="story">{followed.story()}</p>
      <p class="key">
        <span class="left">"bends left"</span>
        <span class="right">"bends right"</span>
        <span class="cut">"cut"</span>
      </p>
    } else if lens.shows_workings {
      <p class="story">"There are no rays yet. Draw something first."</p>
    } else {
      <p class="muted">
        "The bright curve in a sunlit mug is a caustic, where reflected rays crowd together. So is every line here. Your stroke is cut into arcs that bend one way, and each gets one mirror, hung at its own height under a slit in the roof. A crisp arc’s mirror stands close, and a black screen stops its light just past the arc."
      </p>
    }
  </section>
}

view Sharing() {
  <section class="buttons" aria-label="Sharing">
    <button disabled={studio.current.is_empty()} on.click={address.copy_link()}>
      <Icon name={icons.link}/>"Copy a link"
    </button>
    <button disabled={studio.current.is_empty()} on.click={picture.save()}>
      <Icon name={icons.download}/>"Save a picture"
    </button>
  </section>
}
