{
  "period": {"first": "2027-03-01", "last": "2027-04-29"},
  "crews": 1,
  "shutdowns": [{"first": "2027-03-31", "last": "2027-04-03"}],
  "furnace": {"outlet_c": 350, "capacity_mw": 17, "efficiency": 0.8, "fuel_price_per_mwh": 30},
  "margin_per_tonne": 25,
  "crude": {"flow_kg_s": 50, "heat_capacity_kj_kg_k": 2, "inlet_c": 50, "route": ["A", "B"]},
  "hot_streams": [
    {"flow_kg_s": 40, "heat_capacity_kj_kg_k": 2.5, "inlet_c": 320, "route": ["B", "A"]}
  ],
  "units": [
    {
      "name": "A", "area_m2": 200,
      "crude_film_w_m2k": 1000, "hot_film_w_m2k": 1000, "crude_speed_m_s": 1.0,
      "fouling": {"deposition_m2k_w_day": 40, "activation_kj_mol": 48},
      "has_bypass": false, "cleaning_days": 3, "cleaning_cost": 4000
    },
    {
      "name": "B", "area_m2": 200,
      "crude_film_w_m2k": 1000, "hot_film_w_m2k": 1000, "crude_speed_m_s": 1.0,
      "fouling": {"deposition_m2k_w_day": 30, "activation_kj_mol": 48},
      "has_bypass": true, "cleaning_days": 2, "cleaning_cost": 3000
    }
  ]
}
