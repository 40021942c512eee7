import site
import ./session
import ./stage { Stage }
import ./toolbar { Toolbar }

const config = site.Config { base: "./", wasm: ["site/src/tank"] }

view Page() {
  <main class="dark">
    <Stage/>
    <header>
      <hgroup>
        <h1>"Balloon on the Pond"</h1>
        <p>
          <span role="status">
            if session.is_mirror { "Still as a mirror" } else { "Rippling" }
          </span>
          " · "
          <span id="splashes">{session.splash_count.with_noun("splash", "splashes")}</span>
        </p>
      </hgroup>
    </header>
    <Toolbar/>
  </main>
}
