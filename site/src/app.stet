import site
import ./header { Header }
import ./keyboard
import ./stage { Stage }
import ./toolbar { Toolbar }

const config = site.Config { base: "./", wasm: ["site/src/tank"] }

view Page() {
  <main class="dark" on.keydown={keyboard.press(event)}>
    <Stage/>
    <Header/>
    <Toolbar/>
    <keyboard.Help/>
  </main>
}
