// Small pieces that several screens draw.

pub view LineName(shelf: Str, name: Str, detail: Str) {
  <span class="line-name">
    <span class="shelf-tag">{shelf}</span>" "
    <span class="item-name"><b>{name}</b>" "<small>{detail}</small></span>
  </span>
}

pub view Signed(sign: Int, children: view()) {
  <span class="signed" class.short={sign < 0} class.over={sign > 0}>children()</span>
}
