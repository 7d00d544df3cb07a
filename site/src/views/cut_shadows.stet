// Shows on one side of the sheet where the other side's coupons are cut out. It's never printed.
import ../rules/cutting
import ../rules/folds { Side }
import ../studio
import ./artwork { Rectangle }
import ./warnings

pub view CutShadows(side: Side) {
  for coupon in studio.placed if coupon.block.kind == :coupon and coupon.side != side {
    hole = cutting.hole_behind(studio.sheet, coupon)
    <g class="shadow" class.harmful={warnings.clashes.any(clash => clash.coupon == coupon.id)}>
      <Rectangle class="hole" bounds={hole}/>
      <text transform="translate({hole.right() + 14} {hole.y + hole.height / 2}) rotate(90)">
        "coupon behind"
      </text>
    </g>
  }
  for victim in studio.placed if victim.side == side {
    for clash in warnings.clashes if clash.victim == victim.id key clash.coupon {
      for at, line in clash.lines key at { <Rectangle class="lost" bounds={victim.area_of(line)}/> }
    }
    if victim.picture_area() is some(area)
        and warnings.clashes.any(clash => clash.victim == victim.id) {
      <Rectangle class="lost whole" bounds={area}/>
    }
  }
}
