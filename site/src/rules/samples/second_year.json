{
  "seed": 1,
  "past": [{"geese": 16, "sold_at_fair": 16, "opening": 720, "closing": 1409}],
  "stage": {
    "away": {
      "seed": 1002,
      "weather": [
        "fine", "fine", "rain", "rain", "rain", "rain", "fine",
        "fine", "rain", "rain", "rain", "rain", "rain", "fine",
        "fine", "fine", "fine", "rain", "rain", "rain", "fine",
        "fine", "fine", "fine", "fine", "fine", "fine", "fine",
        "fine", "fine", "fine", "fine", "fine", "fine", "fine",
        "fine", "fine", "fine", "fine", "fine", "fine", "fine"
      ],
      "diary": [
        {"walked": {"way": "parsons_path", "quarters": 17, "did_arrive": false, "straggler": 3}},
        {"grazed": ["parsons_piece", 40]},
        "rested"
      ],
      "trail": {"ways": ["parsons_path"], "to_go": 43},
      "flock": {
        "birds": [
          {"goose": {"breed": "grey", "ounces": 139, "tenderness": 69, "soreness": 0, "tar": 100}, "status": "riding"},
          {
            "goose": {"breed": "grey", "ounces": 129, "tenderness": 88, "soreness": 0, "tar": 100},
            "status": {"sold": ["higgler", 18]}
          },
          {"goose": {"breed": "saddleback", "ounces": 160, "tenderness": 97, "soreness": 0, "tar": 100}, "status": "riding"},
          {
            "goose": {"breed": "white", "ounces": 213, "tenderness": 113, "soreness": 0, "tar": 95},
            "status": {"sold": ["cottager", 23]}
          },
          {
            "goose": {"breed": "white", "ounces": 206, "tenderness": 141, "soreness": 0, "tar": 95},
            "status": {"sold": ["cottager", 22]}
          },
          {"goose": {"breed": "white", "ounces": 215, "tenderness": 238, "soreness": 0, "tar": 95}, "status": "walking"}
        ],
        "cart": "trap",
        "ledger": {
          "opening": 1409,
          "entries": [
            {"day": 1, "item": {"purchase": ["grey", 2]}, "pence": -48},
            {"day": 1, "item": {"purchase": ["saddleback", 1]}, "pence": -33},
            {"day": 1, "item": {"purchase": ["white", 3]}, "pence": -135},
            {"day": 1, "item": {"expense": {"shoeing": 6}}, "pence": -12},
            {"day": 1, "item": {"sale": {"bird": 1, "ounces": 129, "buyer": "higgler"}}, "pence": 18},
            {"day": 2, "item": {"expense": {"grazing": "parsons_piece"}}, "pence": -4},
            {"day": 4, "item": {"sale": {"bird": 4, "ounces": 206, "buyer": "cottager"}}, "pence": 22},
            {"day": 4, "item": {"sale": {"bird": 3, "ounces": 213, "buyer": "cottager"}}, "pence": 23}
          ],
          "purse": 1240
        }
      },
      "land": {
        "grazed": [
          ["parsons_piece", {"farm": "parsons_piece", "heart": "thin", "eaten": 40}],
          ["barley_furlong", {"farm": "barley_furlong", "heart": "good", "eaten": 0}],
          ["squires_wheat", {"farm": "squires_wheat", "heart": "good", "eaten": 0}]
        ]
      }
    }
  },
  "boy_loads_cart": true
}
