// Well-known ways for a rule not to apply.

// `subject` names the element that the rule's author had in mind.
pub data Example {
  key title: Text,
  selector: Text,
  rival: Text = "",
  subject: Text,
  markup: Text,
  sheet: Text = "",
}

pub const all: List<Example> = [
  Example {
    title: "A level that was skipped",
    selector: "nav.menu > li a.active",
    rival: "#top a",
    subject: "a.active",
    markup: """
      <nav id="top" class="menu">
        <ul>
          <li><a href="/">Home</a></li>
          <li><a class="active" href="/teas">Teas</a></li>
        </ul>
      </nav>
      <main>
        <button class="active">Green</button>
        <a class="active" href="/sencha">Sencha</a>
      </main>
      """,
  },
  Example {
    title: "The tag that nobody wrote",
    selector: "table.prices > tr > td:last-child",
    subject: "td.price",
    markup: """
      <table class="prices">
        <tr><td>Sencha</td><td class="price">£6</td></tr>
        <tr><td>Oolong</td><td class="price">£8</td></tr>
      </table>
      """,
  },
  Example {
    title: "First, but not the first child",
    selector: "article p:first-child",
    subject: "<p>",
    markup: """
      <article>
        <h2>Brewing</h2>
        <p>Warm the pot.</p>
        <p>Let the water cool.</p>
      </article>
      """,
  },
  Example {
    title: "One space too many",
    selector: ".card .featured > h2",
    subject: "<h2>",
    markup: """
      <div class="card featured"><h2>First flush</h2></div>
      <div class="card"><h2>Breakfast blend</h2></div>
      """,
  },
  Example {
    title: "The far ancestor counts too",
    selector: "aside > ul a",
    subject: "a.deep",
    markup: """
      <aside>
        <ul class="outer">
          <li>
            <ul class="inner">
              <li><a class="deep" href="/matcha">Matcha</a></li>
            </ul>
          </li>
        </ul>
        <a href="/all">All teas</a>
      </aside>
      """,
  },
  Example {
    title: "Five classes against one ID",
    selector: ".shop .basket .button.large.pay",
    rival: "#checkout button",
    subject: "button.button.large.pay",
    markup: """
      <main class="shop">
        <form id="checkout" class="basket">
          <button class="button large pay">Pay now</button>
          <button class="button">Keep browsing</button>
        </form>
      </main>
      """,
  },
  Example {
    title: "It depends on the pointer",
    selector: ".card:has(img):hover a:not(.sold)",
    subject: "<a>",
    markup: """
      <div class="card"><img src="pot.jpg"><a href="/pot">Teapot</a></div>
      <div class="card"><img src="cup.jpg"><a class="sold">Cup</a></div>
      <div class="card"><a href="/gift">Gift card</a></div>
      """,
  },
  Example {
    title: "It matches, and still loses",
    selector: `#site .nav-link { color: red; padding: 0; font-weight: 400; cursor: help }`,
    subject: "a.nav-link.active",
    markup: """
      <style>.active \{ border-color: green }</style>
      <nav id="site" class="navbar">
        <a class="nav-link active" href="/" style="padding-top: 2px">Home</a>
        <a class="nav-link" href="/teas">Teas</a>
      </nav>
      """,
    sheet: """
      @import "fonts.css";

      @layer theme \{
        #site a.active \{ cursor: default }
      }

      #site .nav-link \{
        color: red;
        padding: 0;
        font-weight: 400;
        cursor: help;
      }

      .nav-link \{
        color: white !important;
        border-color: gray;
      }

      #site \{
        & a.active:hover \{ font-weight: 700 }
        @media print \{
          .active \{ font-weight: 600 }
        }
      }
      """,
  },
]
