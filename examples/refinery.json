{
  "period": {"first": "2027-02-01", "last": "2030-01-31"},
  "crews": 1,
  "shutdowns": [{"first": "2028-09-04", "last": "2028-09-19"}],
  "furnace": {"outlet_c": 360, "capacity_mw": 25, "efficiency": 0.88, "fuel_price_per_mwh": 32},
  "margin_per_tonne": 28,
  "crude": {
    "flow_kg_s": 125, "heat_capacity_kj_kg_k": 2.3, "inlet_c": 30,
    "route": [
      "E1", "E2", "E3",
      {"split": [{"share": 0.55, "route": ["E4A"]}, {"share": 0.45, "route": ["E4B"]}]},
      "E5", "E6", "E7"
    ]
  },
  "hot_streams": [
    {"name": "kerosene", "flow_kg_s": 45, "heat_capacity_kj_kg_k": 2.4, "inlet_c": 190, "route": ["E1"]},
    {"name": "diesel", "flow_kg_s": 42, "heat_capacity_kj_kg_k": 2.5, "inlet_c": 270, "route": ["E4A", "E2"]},
    {"name": "pumparound", "flow_kg_s": 55, "heat_capacity_kj_kg_k": 2.6, "inlet_c": 300, "route": ["E5", "E4B"]},
    {"name": "residue", "flow_kg_s": 60, "heat_capacity_kj_kg_k": 2.7, "inlet_c": 345, "route": ["E7", "E6", "E3"]}
  ],
  "units": [
    {
      "name": "E1", "layout": "shell_and_tube", "area_m2": 260,
      "crude_film_w_m2k": 1100, "hot_film_w_m2k": 900, "crude_speed_m_s": 1.6,
      "fouling": {"deposition_m2k_w_day": 2e-6, "activation_kj_mol": 0, "suppression_m2k_w_day": 0},
      "deposit_m2k_w": 0.0002, "has_bypass": true, "cleaning_days": 3, "cleaning_cost": 25000
    },
    {
      "name": "E2", "layout": "shell_and_tube", "area_m2": 320,
      "crude_film_w_m2k": 1200, "hot_film_w_m2k": 1000, "crude_speed_m_s": 1.6,
      "fouling": {"deposition_m2k_w_day": 3e-6, "activation_kj_mol": 0, "suppression_m2k_w_day": 0},
      "deposit_m2k_w": 0.0003, "has_bypass": true, "cleaning_days": 3, "cleaning_cost": 25000
    },
    {
      "name": "E3", "layout": "counterflow", "area_m2": 380,
      "crude_film_w_m2k": 1300, "hot_film_w_m2k": 800, "crude_speed_m_s": 1.5,
      "fouling": {"deposition_m2k_w_day": 1, "activation_kj_mol": 48, "suppression_m2k_w_day": 2e-7},
      "deposit_m2k_w": 0.0002, "has_bypass": false, "cleaning_days": 5, "cleaning_cost": 35000
    },
    {
      "name": "E4A", "layout": "shell_and_tube", "area_m2": 350,
      "crude_film_w_m2k": 1400, "hot_film_w_m2k": 1100, "crude_speed_m_s": 1.5,
      "fouling": {"deposition_m2k_w_day": 1.2, "activation_kj_mol": 48, "suppression_m2k_w_day": 2e-7},
      "deposit_m2k_w": 0.0005, "has_bypass": true, "cleaning_days": 4, "cleaning_cost": 30000
    },
    {
      "name": "E4B", "layout": "shell_and_tube", "area_m2": 350,
      "crude_film_w_m2k": 1200, "hot_film_w_m2k": 1100, "crude_speed_m_s": 1.2,
      "fouling": {"deposition_m2k_w_day": 1.2, "activation_kj_mol": 48, "suppression_m2k_w_day": 2e-7},
      "deposit_m2k_w": 0.0005, "has_bypass": true, "cleaning_days": 4, "cleaning_cost": 30000
    },
    {
      "name": "E5", "layout": "counterflow", "area_m2": 600,
      "crude_film_w_m2k": 1600, "hot_film_w_m2k": 1000, "crude_speed_m_s": 1.7,
      "fouling": {"deposition_m2k_w_day": 1.2, "activation_kj_mol": 48, "suppression_m2k_w_day": 2e-7},
      "deposit_m2k_w": 0.0006, "has_bypass": true, "cleaning_days": 6, "cleaning_cost": 45000
    },
    {
      "name": "E6", "layout": "counterflow", "area_m2": 700,
      "crude_film_w_m2k": 1700, "hot_film_w_m2k": 900, "crude_speed_m_s": 1.8,
      "fouling": {"deposition_m2k_w_day": 1, "activation_kj_mol": 48, "suppression_m2k_w_day": 2e-7},
      "deposit_m2k_w": 0.0004, "has_bypass": false, "cleaning_days": 7, "cleaning_cost": 60000
    },
    {
      "name": "E7", "layout": "counterflow", "area_m2": 650,
      "crude_film_w_m2k": 1700, "hot_film_w_m2k": 900, "crude_speed_m_s": 1.8,
      "fouling": {"deposition_m2k_w_day": 1, "activation_kj_mol": 48, "suppression_m2k_w_day": 2e-7},
      "deposit_m2k_w": 0.0015, "has_bypass": true, "cleaning_days": 6, "cleaning_cost": 55000
    }
  ]
}
