// A Facet's integrals are those that plan.stet defines.
part of section

pub proof fn sorting_keeps_shadow(corners: Corners, sorted: Facet, k: Integrand, waterline: Int) {
  spec a = corners[0]
  spec b = corners[1]
  spec c = corners[2]
  spec order = (sorted.low, sorted.middle, sorted.high)

  require order == (a, b, c)
    or order == (a, c, b)
    or order == (b, a, c)
    or order == (b, c, a)
    or order == (c, a, b)
    or order == (c, b, a)
  require sorted.shadow == prism.shadow_of(a.place(), b.place(), c.place())

  claim plan.in_quartic_grains(wet_integral(sorted, k, waterline))
    == plan.wet_shadow(facet.face_of(corners), k, waterline)

  (p, q, r) = (k.place(a), k.place(b), k.place(c))
  shadows.wet_shadow_formula(a.place(), b.place(), c.place(), k, waterline)
  shadows.corners_commute(p, q, r, waterline)
  shadows.corners_commute(q, r, p, waterline)
  shadows.corners_commute(r, p, q, waterline)
}

proof fn integral_by_heights(facet: Facet, k: Integrand, waterline: Int) {
  spec whole = whole_value(facet, k) * one()

  claim wet_integral(facet, k, waterline)
    == if waterline <= facet.low.z {
      0
    } else if waterline <= facet.middle.z {
      tip_value(facet.low_tip(), k, waterline)
    } else if waterline <= facet.high.z {
      whole + tip_value(facet.high_tip(), k, waterline)
    } else {
      whole
    }
}

proof fn tip_by_terms(tip: Tip, k: Integrand, waterline: Int, e: Place, f: Place) {
  spec a = k.place(tip.apex)
  spec d = waterline - a.z

  require e == k.place(tip.left).minus(a), f == k.place(tip.right).minus(a)

  claim tip_value(tip, k, waterline)
    == shadows.unit_term(shadows.both_edges(a, e, f, d), d, e.z * f.z, e.z * f.z) * tip.shadow
      + shadows.unit_term(shadows.one_edge(a, e, d), d, e.z * f.z, e.z * e.z) * tip.shadow
      + shadows.unit_term(shadows.one_edge(a, f, d), d, e.z * f.z, f.z * f.z) * tip.shadow

  unfold tip_value(tip, k, waterline)
  unfold shadows.unit_tip(a, k.place(tip.left), k.place(tip.right), waterline)
}
