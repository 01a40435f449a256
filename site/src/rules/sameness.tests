import ./samples { sheet_of }
import ./yours

fn is_found(text: Str, selector: Str) -> Bool { yours.find(sheet_of(text), selector) is :copies(_) }

test is_found {
  `.a>b,i{color:red}`, `/* x */ .a > b , i { COLOR : red; /* y */ }` => true
  `a/**/.b { top: 0!important }`, `a.b { top: 0 ! important }`       => true
  `[a=b]:nth-child(2n-1) { top: 0 }`, `[ a = b ]:nth-child( 2n - 1 ) { top: 0 }` => true
  `a { b: f(1,2)g(3) 1/2 }`, `a { b: f( 1 , 2 ) g(3)/**/1 / 2 }`     => true
  `a { top: 0; >b{top:1} }`, `a { top: 0; > b { top: 1 } }`          => true
  `@layer x { p { & > a { top: 0 } } }`, `&>a { top: 0 }`            => true
  `a .b { top: 0 }`, `a.b { top: 0 }`                                => false
  `a :not(b i) { top: 0 }`, `a :not(bi) { top: 0 }`                  => false
  `[a="b c"] { top: 0 }`, `[a="bc"] { top: 0 }`                      => false
  `a { b: 1 2 }`, `a { b: 12 }`                                      => false
  `a { b: "c , d" }`, `a { b: "c,d" }`                               => false
  `a { b: calc(1% - 2%) }`, `a { b: calc(1%-2%) }`                   => false
  `a { top: 0 }`, `a { top: 0 !important }`                          => false
  `a { top: 0; left: 0 }`, `a { left: 0; top: 0 }`                   => false
  `a { top: 0; b { top: 1 } }`, `a { top: 0 }`                       => false
}
