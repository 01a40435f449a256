import ../state/styles

pub view SheetPanel() {
  <section class="panel" aria-label="Your rules">
    <h2>"Style sheet"</h2>
    <styles.Editor/>
  </section>
}
