{
  "name": "Fermentatore 190 hl",
  "inside_diameter": 2400,
  "thickness": 3,
  "height": 4250,
  "stock": [
    {"width": 1000, "length": 2000},
    {"width": 1250, "length": 2500},
    {"width": 1500, "length": 3000}
  ],
  "rules": {"opening_clearance": 75, "seam_stagger": 400},
  "openings": [
    {"name": "Portella", "angle": 0, "height": 450, "shape": {"rectangle": [530, 410]}},
    {"name": "Scarico totale", "angle": 30, "height": 120, "shape": {"round": 76.1}},
    {"name": "Scarico parziale", "angle": 330, "height": 520, "shape": {"round": 60.3}},
    {"name": "Passo d'uomo", "angle": 140, "height": 900, "shape": {"oval": [440, 310]}},
    {"name": "Assaggiavino", "angle": 20, "height": 1500, "shape": {"round": 21.3}},
    {"name": "Termometro", "angle": 340, "height": 1650, "shape": {"round": 26.9}},
    {"name": "Rimontaggio", "angle": 200, "height": 2900, "shape": {"round": 88.9}},
    {"name": "Livello", "angle": 285, "height": 4050, "shape": {"round": 33.7}}
  ]
}
