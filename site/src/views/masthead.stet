import icons { Icon }
import widgets/menus
import ../examples
import ../state/work

pub view Masthead() {
  <header>
    <h1>"Selector Taken Apart"</h1>
    <p>"See the exact step at which a style rule stops matching."</p>
    <div class="row">
      <menus.Menu>
        view label() { "Examples"<Icon name={icons.chevron_down}/> }
        for example in examples.all {
          <menus.MenuItem on.click={work.open_example(example)}>{example.title}</menus.MenuItem>
        }
      </menus.Menu>
      <button on.click={work.copy_link()}><Icon name={icons.link}/>"Copy link"</button>
    </div>
  </header>
}
