import site
import ./stage { Stage }

const config = site.Config { base: "./", wasm: ["site/src/tank"] }

view Page() {
  <main><Stage/></main>
}
