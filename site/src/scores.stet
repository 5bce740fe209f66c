import ./game

pub view Scores() {
  <ul class="scores" aria-label="Score">
    for cart, seller in game.sellers key cart {
      <li class="seller-{seller.name}">
        <span class="name">{seller.title}</span>
        <strong class="total">{game.totals[cart]}</strong>
      </li>
    }
  </ul>
}
