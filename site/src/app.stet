import site
import ./page/stage { Stage }

const config = site.Config { base: "./", wasm: ["site/src/page/studio"] }

view Page() {
  <main><Stage/></main>
}
