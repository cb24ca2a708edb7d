import ./views/stage { Stage }

view Page() {
  <main class="arena dark">
    <Stage/>
  </main>
}
