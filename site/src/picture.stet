// A belonging's picture: its photo, which can be enlarged, or else an icon for its kind.
import icons { Icon }
import extra/zoomable { Zoomable }
import widgets/dialog
import ../../share/kinds { Kind }
import ../../src/belongings { Belonging }

pub view Picture(item: Belonging, ...div) {
  <div class="picture" ...>
    if item.photo_id is some(photo_id) {
      <Photo name={item.label} source="/photos/{item.estate_id}/{item.id}?version={photo_id}"/>
    } else {
      <KindIcon kind={item.description.kind}/>
    }
  </div>
}

view Photo(name: Str, source: Url) {
  var is_enlarged = false

  <button
    type="button"
    class="plain small-photo"
    aria-label="Enlarge the photo of {name}"
    on.click={@is_enlarged = true}
  >
    <img src={source} alt="" loading="lazy"/>
  </button>
  if @is_enlarged {
    <dialog.Dialog class="enlarged" aria-label={name} on.close={@is_enlarged = false}>
      <div class="stack">
        <div class="row spread">
          <h2>{name}</h2>
          <button type="button" on.click={@is_enlarged = false}>"Close"</button>
        </div>
        <div class="frame">
          <Zoomable label={name} fills={true}><img src={source} alt={name}/></Zoomable>
        </div>
      </div>
    </dialog.Dialog>
  }
}

view KindIcon(kind: Kind) {
  match kind {
    :keepsake => <Icon name={icons.heart}/>
    :furniture => <Icon name={icons.armchair}/>
    :instrument => <Icon name={icons.music}/>
    :art => <Icon name={icons.palette}/>
    :jewelry => <Icon name={icons.gem}/>
    :papers => <Icon name={icons.book_open}/>
    :vehicle => <Icon name={icons.car}/>
    :domain => <Icon name={icons.globe}/>
    :digital => <Icon name={icons.hard_drive}/>
  }
}
