import site
import widgets/toasts
import ./page/bar { Bar }
import ./page/keys
import ./page/stage { Stage }

const config = site.Config { base: "./", wasm: ["site/src/page/studio"] }

view Page() {
  <main class="app dark" on.keydown={keys.press(event)}>
    <Bar/>
    <Stage/>
    <toasts.ToastList/>
  </main>
}
