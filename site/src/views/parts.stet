// Small pieces that several screens draw.

pub view ShelfTag(shelf: Str) { <span class="shelf-tag">{shelf}</span> }

pub view ItemName(name: Str, detail: Str) {
  <span class="item-name"><b>{name}</b>" "<small>{detail}</small></span>
}
