import ./views/blueprint { Blueprint }

view Page() {
  <main>
    <header>
      <h1>"Selector Taken Apart"</h1>
      <p>"See the exact step at which a style rule stops matching."</p>
    </header>
    <Blueprint/>
  </main>
}
