// A bench in a list, which links to its own screen.
import ../../share/bench { Bench }
import ../../share/direction { isolated }
import ./picture { BenchPicture }

pub view Tile(title: Str, href: Href, bench: Bench, children: view()) {
  <li class="tile">
    <div class="thumbnail"><BenchPicture bench={bench} layout={[]}/></div>
    <div class="caption">
      <h3><a href={href}>{isolated(title)}</a></h3>
      children()
    </div>
  </li>
}
