import site
import ./header { Header }
import ./stage { Stage }
import ./toolbar { Toolbar }

const config = site.Config { base: "./", wasm: ["site/src/tank"] }

view Page() {
  <main class="dark">
    <Stage/>
    <Header/>
    <Toolbar/>
  </main>
}
