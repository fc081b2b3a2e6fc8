const clear = Estimate { lean: -2, margin: 1, support: 5 }

test "a verdict needs the minimum of shared essays" {
  expect judge(5, 5, clear).verdict is :strict
  expect judge(5, 5, Estimate { ..clear, lean: 2 }).verdict is :generous
  expect judge(4, 5, clear).verdict is :too_few
}

test "a verdict needs a chain that's thick enough" {
  expect judge(0, 5, none).verdict is :no_chain
  expect judge(50, 5, Estimate { ..clear, support: 4.9 }).verdict is :thin_chain
  expect judge(50, 5, Estimate { ..clear, margin: none }).verdict is :thin_chain
}

test "a lean that only reaches its margin is unclear" {
  expect judge(5, 5, Estimate { ..clear, margin: 2 }).verdict is :unclear
  expect judge(5, 5, Estimate { ..clear, lean: 0, margin: 0 }).verdict is :unclear
}

test "nobody is stricter than a colleague to whose essays they gave as much" {
  expect judge(5, 5, clear, seen: each(Points(0), Points(3))).verdict is :unclear
  expect judge(5, 5, clear, seen: -1).verdict is :strict
}

test "a verdict is withheld unless the lean within the circle is beyond its margin, the same way" {
  (sign, verdict) = each((-1, Verdict.strict), (1, Verdict.generous))
  finding = judge(5, 5, Estimate { ..clear, lean: Points(2 * sign) })
  expect finding.checked_by(none).verdict == verdict
  expect finding.checked_by(Estimate { ..clear, lean: Points.units(101 * sign) }).verdict == verdict
  expect finding.checked_by(Estimate { ..clear, lean: Points(each(1, 0, -2) * sign) }).verdict
    is :thin_chain
}
