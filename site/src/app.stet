import ./views/flower { FlowerShapes }
import ./views/shelf { Shelf }

view Page() {
  <div class="light">
    <FlowerShapes/>
    <h1>"Two Whites Make Purple"</h1>
    <main class="workspace">
      <Shelf/>
    </main>
  </div>
}
