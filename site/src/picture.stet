// A belonging's picture, which is an icon for its kind.
import icons { Icon }
import ../../share/kinds { Kind }
import ../../src/belongings { Belonging }

pub view Picture(item: Belonging, ...div) {
  <div class="picture" ...><KindIcon kind={item.description.kind}/></div>
}

view KindIcon(kind: Kind) {
  match kind {
    :keepsake => <Icon name={icons.heart}/>
    :furniture => <Icon name={icons.armchair}/>
    :instrument => <Icon name={icons.music}/>
    :art => <Icon name={icons.palette}/>
    :jewelry => <Icon name={icons.gem}/>
    :papers => <Icon name={icons.book_open}/>
    :vehicle => <Icon name={icons.car}/>
    :domain => <Icon name={icons.globe}/>
    :digital => <Icon name={icons.hard_drive}/>
  }
}
