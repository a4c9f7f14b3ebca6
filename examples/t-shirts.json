{
  "table_length_m": 6,
  "spreading_tension_n_per_m": 10,
  "tolerance_mm": 5,
  "max_stack_layers": 24,
  "rolls": [
    {
      "name": "navy jersey",
      "weight_gsm": 160,
      "layers": 10,
      "recovery_tests": [
        {
          "tension_n_per_m": 20, "stretched_mm": 526, "relaxed_mm": 500,
          "readings": [
            {"minutes": 1, "mm": 515}, {"minutes": 10, "mm": 512}, {"minutes": 60, "mm": 507.5},
            {"minutes": 240, "mm": 503.5}, {"minutes": 1440, "mm": 500.5}
          ]
        }
      ]
    },
    {
      "name": "gray interlock",
      "weight_gsm": 220,
      "layers": 6,
      "recovery_tests": [
        {
          "tension_n_per_m": 20, "stretched_mm": 512, "relaxed_mm": 500,
          "readings": [
            {"minutes": 1, "mm": 506}, {"minutes": 10, "mm": 504.5}, {"minutes": 60, "mm": 502.5},
            {"minutes": 240, "mm": 501}, {"minutes": 1440, "mm": 500}
          ]
        }
      ]
    }
  ],
  "pieces": [
    {"name": "front", "start_m": 0.15, "length_m": 0.72},
    {"name": "back", "start_m": 2.6, "length_m": 0.75},
    {"name": "sleeve", "start_m": 3.4, "length_m": 0.25},
    {"name": "neckband", "start_m": 5.3, "length_m": 0.45, "tolerance_mm": 3}
  ],
  "room": {"tables": 2, "cut_minutes": 30, "opens": "08:00", "closes": "17:00"}
}
