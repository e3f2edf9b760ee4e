{
  "quay.1": "La brume cache l'autre rive, {name}.",
  "quay.2": "Tu as {pièces} pièces.",
  "quay.to_market": "Aller au marché",
  "quay.to_ferry": "Monter sur le bac",
  "market.1": "Anguilles ! Anguilles fraîches !",
  "market.2": "Une lanterne coûte {price} pièces.",
  "market.to_cellar": "Suivre le chat",
  "market.to_quay": "Revenir",
  "cellar.1": "Le chat est assis sur une trappe.",
  "cellar.to_tunnel": "L'ouvrir",
  "tunnel.1": "L'eau goutte au plafond.",
  "tunnel.2": "Le passage est inondé.",
  "tunnel.to_market": "Remonter",
  "ferry.1": "Ça fait {fare} pièces, {name}.",
  "ferry.2": "Ne mets pas les mains dans l'eau.",
  "ferry.to_beach": "S'asseoir",
  "beach.1": "Le bac repart sans bruit.",
  "beach.to_chapel": "Aller à la chapelle",
  "beach.to_lighthouse": "Aller au phare",
  "chapel.1": "{count} cierges brûlent.",
  "chapel.2": "L'un d'eux porte ton nom.",
  "chapel.to_lighthouse": "Le prendre",
  "lighthouse.1": "L'escalier a {steps} marches.",
  "lighthouse.2": "La grande lampe est froide.",
  "lighthouse.to_dawn": "L'allumer",
  "lighthouse.to_dark": "La laisser",
  "dawn.1": "La brume se lève.",
  "dawn.2": "Les bateaux rentrent, {name}.",
  "dark.1": ""
}
