// The shape of the dead oak, from back to front.
import ./tiles { Limb, Rib }

pub const limbs: List<Limb> = [
  // Twigs
  Limb { ribs: [Rib(-130, 70, -100, 62), Rib(-150, 10, -126, 6), Rib(-128, -50, -114, -46)] },
  Limb { ribs: [Rib(-215, 70, -225, 46), Rib(-290, 112, -298, 94), Rib(-380, 116, -380, 108)] },
  Limb { ribs: [Rib(850, 96, 878, 104), Rib(884, 40, 904, 48), Rib(880, -30, 892, -30)] },
  Limb { ribs: [Rib(960, 96, 950, 118), Rib(1020, 146, 1010, 160), Rib(1096, 164, 1094, 171)] },

  // Broken stubs
  Limb { ribs: [Rib(60, 520, 60, 430), Rib(-10, 440, 22, 400), Rib(-52, 368, -18, 362)] },
  Limb { ribs: [Rib(660, 540, 660, 620), Rib(700, 510, 728, 546), Rib(738, 470, 764, 492)] },

  // The middle of the trunk, which ends in splinters
  Limb {
    light: (0.7, 0.6),
    ribs: [
      Rib(312, 880, 408, 880), Rib(320, 660, 404, 660), Rib(316, 440, 400, 440),
      Rib(322, 220, 406, 220), Rib(322, 96, 404, 62),
    ],
  },
  Limb {
    light: (0.75, 0.75),
    ribs: [
      Rib(230, 880, 316, 880), Rib(240, 660, 324, 660), Rib(246, 440, 320, 440),
      Rib(240, 200, 326, 200), Rib(266, 56, 324, 18),
    ],
  },
  Limb {
    light: (0.65, 0.55),
    ribs: [
      Rib(404, 880, 490, 880), Rib(400, 660, 482, 660), Rib(396, 440, 474, 440),
      Rib(402, 220, 482, 220), Rib(402, 36, 458, 88),
    ],
  },

  // The sides of the trunk, which bend out into boughs
  Limb {
    light: (0.3, 0.8),
    ribs: [
      Rib(-80, 880, 240, 880), Rib(14, 770, 250, 750), Rib(26, 600, 246, 590),
      Rib(22, 440, 256, 440), Rib(28, 290, 250, 280), Rib(8, 200, 226, 130), Rib(-50, 140, 70, 50),
      Rib(-140, 96, -90, 28), Rib(-250, 66, -232, 24), Rib(-350, 14, -334, -8),
      Rib(-440, -20, -436, -30),
    ],
  },
  Limb {
    light: (0.65, 0.05),
    ribs: [
      Rib(480, 880, 810, 880), Rib(470, 750, 708, 770), Rib(476, 590, 694, 600),
      Rib(466, 440, 700, 440), Rib(470, 280, 694, 300), Rib(500, 140, 714, 222),
      Rib(640, 74, 770, 170), Rib(820, 70, 860, 138), Rib(960, 76, 976, 118),
      Rib(1070, 36, 1082, 58), Rib(1190, 24, 1190, 33),
    ],
  },
]
