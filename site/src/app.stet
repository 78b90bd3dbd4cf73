import site
import ./stage { Stage }

const config = site.Config {
  base: "./",
  wasm: ["site/src/paint/painter", "site/src/island/island"],
}

view Page() {
  <main><Stage/></main>
}
