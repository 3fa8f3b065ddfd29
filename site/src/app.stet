import ./stage { Stage }

view Page() {
  <main class="dark">
    <h1>"The Queen in Disguise"</h1>
    <Stage/>
  </main>
}
