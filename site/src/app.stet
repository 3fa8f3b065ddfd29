import widgets/tooltips
import ./views/stage { Stage }
import ./views/top_bar { TopBar }

view Page() {
  <main class="dark">
    <TopBar/>
    <Stage/>
    <tooltips.Tooltips/>
  </main>
}
