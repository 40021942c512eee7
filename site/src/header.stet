// The title, the state of the water, and the menu of ponds.
import browser
import icons { Icon }
import widgets/menus
import ./built
import ./canvas { Canvas }
import ./chimes
import ./drawing/miniature { draw_miniature }
import ./hand
import ./keyboard
import ./rules/layout { Layout }
import ./rules/scenes { Scene }
import ./session
import ./workshop

pub view Header() {
  <header>
    <hgroup>
      <h1>"Balloon on the Pond"</h1>
      <p>
        <span role="status">
          if session.is_mirror { "Still as a mirror" } else { "Rippling" }
        </span>
        " · "
        <span>{session.splash_count.with_noun("splash", "splashes")}</span>
      </p>
    </hgroup>
    <div class="tray">
      <SceneMenu/>
      <button aria-label="Sound" aria-pressed={chimes.is_on} on.click={chimes.toggle()}>
        <Icon name={if chimes.is_on { icons.volume_2 } else { icons.volume_x }}/>
        <span class="wide-only">"Sound"</span>
      </button>
      <button aria-label="Glow" aria-pressed={session.shows_glow} on.click={session.toggle_glow()}>
        <Icon name={icons.sparkles}/>
        <span class="wide-only">"Glow"</span>
      </button>
      <button class="wide-only" on.click={keyboard.show_help()}>
        <Icon name={icons.keyboard}/>
        "Keys"
      </button>
    </div>
  </header>
}

// The focus leaves the menu's button, where the arrow keys would open it again.
fn visit(scene: Scene) {
  session.visit(scene)
  Window.focus("pond")
}

fn revisit(position: Size) {
  session.revisit(position)
  Window.focus("pond")
}

view SceneMenu() {
  <menus.Menu aria-label="Ponds" popup_class="scenes">
    view label() {
      <Icon name={icons.map}/>
      <span class="wide-only">"Ponds"</span>
    }
    // These come first, since there's no end to how many of the others there may be.
    for scene in Scene.all {
      <menus.MenuItem on.pointerup={hand.uncover(event)} on.click={visit(scene)}>
        <strong>{scene.title}</strong>
        <small>{scene.caption}</small>
      </menus.MenuItem>
    }
    for position, pond in built.shelf key position {
      <OwnPond position={position} pond={pond}/>
    }
  </menus.Menu>
}

view OwnPond(position: Size, pond: Layout) {
  <div class="own" role="group">
    <menus.MenuItem class="choose" on.pointerup={hand.uncover(event)} on.click={revisit(position)}>
      <Miniature pond={pond} delay={15ms * position}/>
      <strong>
        if position == 0 { "Your pond" } else { "Your earlier pond" }
      </strong>
      <small>"As you left it, with {pond.marks.size.with_noun("mark", "marks")}."</small>
    </menus.MenuItem>
    // Unlike a MenuItem, this leaves the menu open. The next pond then moves up into this row, so a
    // double click or a held key mustn't count twice.
    <button
      class="remove"
      role="menuitem"
      tabindex="-1"
      aria-label="Remove pond {position + 1}"
      on.click={if event.click_count < 2 { workshop.remove(position) }}
      on.keydown.enter={if event.repeat { event.prevent_default() }}
    >
      <Icon name={icons.trash_2}/>
    </button>
  </div>
}

// The pictures are first drawn one after another, so that a long menu needn't wait for them all.
view Miniature(pond: Layout, delay: Duration) {
  <Canvas
    width="192"
    height="128"
    aria-hidden="true"
    shows={pond}
    delay={delay}
    on.draw={draw_miniature(value, pond)}
  />
}
