// An exploded view of a selector, with a frame around the parts that describe one element.
import icons { Icon }
import ../rules/reading
import ../rules/selector { Link, Selector, Step }
import ../rules/specificity { column_of }

pub view Diagram(selector: Selector) {
  <div class="diagram">
    for number, compound in reverse selector.compounds() key number {
      <div class="compound" class.subject={number == 0}>
        <span class="role">{role_of(compound.link)}</span>
        <div class="parts">
          for index in compound.indexes.reversed() { <Part step={selector.steps[index]}/> }
        </div>
      </div>
      if compound.link != :same { <Combinator link={compound.link}/> }
    }
  </div>
}

table role_of(link: Link) -> Str {
  :same     => "gets the style"
  :parent   => "its parent"
  :ancestor => "any ancestor"
  :previous => "previous sibling"
  :earlier  => "any earlier sibling"
}

view Combinator(link: Link) {
  <div class="combinator">
    <code>
      if link == :ancestor { "␣" } else { {link.symbol} }
    </code>
    <Icon name={icons.move_left}/>
    <span class="caption">{reading.link_words(link)}</span>
  </div>
}

view Part(step: Step) {
  <div class="part" data-column={column_of(step.test)?.name else "none"}>
    <code>{step.source}</code>
    <span class="caption">{reading.condition(step)}</span>
  </div>
}
