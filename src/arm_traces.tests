// Traces of an arm, and two of walkers, that show what is and isn't movement, and what may snap.

// A still arm, whose hand slips to the origin in frame 7.
pub const still_arm = """
  frame,shoulder_x,shoulder_y,elbow_x,elbow_y,hand_x,hand_y
  1,51,80,110,79,149,81
  2,49,81,111,80,150,79
  3,51,79,109,81,151,80
  4,49,79,111,81,150,80
  5,50,81,110,79,149,81
  6,49,80,110,79,149,81
  7,51,79,111,80,0,0
  8,50,80,109,79,150,80
  9,49,80,111,79,151,80
  10,50,81,111,80,150,80
  11,50,80,110,79,149,80
  12,51,79,111,80,150,79
  13,49,80,110,81,151,81
  14,50,79,110,81,151,81
  """

// A rigid arm that slides. Every joint slips to the origin in frame 8.
pub const sliding_arm = """
  frame,shoulder_x,shoulder_y,elbow_x,elbow_y,hand_x,hand_y
  1,49,80,110,81,151,81
  2,56,80,116,81,157,80
  3,62,81,121,81,161,80
  4,69,80,128,81,168,80
  5,74,81,135,81,174,80
  6,80,81,140,81,180,80
  7,85,81,146,80,186,81
  8,0,0,0,0,0,0
  9,98,81,157,81,199,81
  10,104,79,165,81,205,81
  11,110,80,171,81,211,80
  12,117,79,175,79,217,80
  13,123,81,181,79,223,79
  14,129,81,187,80,227,79
  """

// A still arm, whose hand slips in frame 6 and whose elbow slips in frame 11.
pub const twice_slipped_arm = """
  frame,shoulder_x,shoulder_y,elbow_x,elbow_y,hand_x,hand_y
  1,49,79,109,80,149,80
  2,49,81,109,80,150,80
  3,50,81,111,79,151,79
  4,49,81,110,79,150,80
  5,50,80,109,81,151,80
  6,49,81,111,80,0,0
  7,51,81,110,81,150,80
  8,49,80,110,81,151,81
  9,50,80,109,79,151,80
  10,51,80,109,79,151,79
  11,50,81,110,160,149,80
  12,51,81,111,79,150,81
  13,51,80,110,80,149,80
  14,50,80,111,80,150,79
  15,51,81,110,81,150,80
  16,50,80,109,80,150,80
  """

// A still arm, whose hand slips by 750 in frame 16.
pub const far_slipped_arm = """
  frame,shoulder_x,shoulder_y,elbow_x,elbow_y,hand_x,hand_y
  1,50,79,110,79,149,81
  2,51,80,109,80,149,79
  3,50,79,110,81,151,80
  4,49,80,109,79,150,80
  5,49,81,110,80,150,81
  6,50,81,111,81,151,79
  7,49,79,110,80,151,81
  8,50,81,110,81,151,79
  9,50,80,110,81,151,81
  10,49,79,109,80,151,80
  11,51,79,111,81,149,79
  12,50,80,111,81,151,81
  13,51,81,110,80,150,80
  14,51,81,109,80,150,79
  15,50,79,111,80,151,80
  16,51,80,110,79,900,80
  17,51,81,110,80,151,79
  18,50,81,111,79,149,81
  19,49,80,109,79,151,79
  20,50,81,110,79,150,81
  21,50,79,109,79,149,81
  22,51,79,111,79,150,81
  23,50,79,109,81,149,80
  24,49,79,111,79,149,81
  25,49,81,110,81,149,80
  26,49,81,111,79,151,80
  27,51,79,109,80,149,80
  28,51,81,110,80,150,81
  29,50,79,109,81,150,79
  30,51,81,111,81,150,81
  31,51,81,109,80,149,81
  32,49,80,110,81,149,79
  """

// A still arm whose hand slips in frame 7, then an overlong gap, and then one swing.
pub const still_then_swinging_arm = """
  frame,shoulder_x,shoulder_y,elbow_x,elbow_y,hand_x,hand_y
  1,50,80,111,80,149,79
  2,51,79,111,80,149,81
  3,51,79,109,79,151,81
  4,50,79,110,80,150,80
  5,49,81,109,81,151,80
  6,49,79,110,81,149,81
  7,49,79,111,80,0,0
  8,51,81,110,80,149,80
  9,50,81,111,80,150,80
  10,49,81,110,81,150,81
  11,50,80,111,79,151,81
  12,49,81,109,80,149,79
  13,49,79,109,79,149,79
  14,50,80,111,80,149,80
  15,50,80,111,80,,
  16,50,79,109,79,,
  17,49,80,110,80,,
  18,50,79,110,79,,
  19,49,79,110,79,,
  20,50,79,108.3,61.3,144.3,44.9
  21,50,79,109,81,150,80
  22,50,81,106.3,98.7,142.3,114.1
  23,49,81,101.1,110.8,129.5,138.9
  24,49,81,99.5,114.9,124.4,146.2
  25,50,79,102.1,109.8,130.5,136.9
  26,51,81,107.3,96.7,142.3,114.1
  27,51,79,109,81,151,80
  28,51,80,106.3,62.3,142.3,44.9
  29,51,80,101.1,49.2,129.5,23.1
  30,51,81,99.5,45.1,125.4,13.8
  31,49,80,101.1,50.2,129.5,23.1
  32,49,81,106.3,62.3,143.3,43.9
  33,49,80,110,80,150,81
  """

// One swing of 12 frames, in which the hand slips in frame 7.
pub const swinging_arm = """
  frame,shoulder_x,shoulder_y,elbow_x,elbow_y,hand_x,hand_y
  1,49,79,106.3,61.3,144.3,45.9
  2,51,80,109,81,149,79
  3,50,79,106.3,98.7,142.3,116.1
  4,49,81,101.1,110.8,129.5,137.9
  5,51,80,99.5,113.9,125.4,145.2
  6,51,81,101.1,110.8,129.5,137.9
  7,51,80,106.3,98.7,0,0
  8,50,80,109,80,150,80
  9,49,79,108.3,61.3,143.3,43.9
  10,51,79,102.1,51.2,131.5,21.1
  11,50,79,99.5,47.1,123.4,13.8
  12,51,79,102.1,50.2,129.5,21.1
  13,50,80,107.3,63.3,142.3,44.9
  14,51,79,111,79,150,79
  """

// One swing of 6 frames, with no slip.
pub const quick_arm = """
  frame,shoulder_x,shoulder_y,elbow_x,elbow_y,hand_x,hand_y
  1,51,81,101.1,51.2,129.5,23.1
  2,50,80,109,80,151,79
  3,50,79,102.1,108.8,129.5,137.9
  4,50,81,102.1,109.8,129.5,136.9
  5,51,81,111,79,149,79
  6,49,79,102.1,50.2,130.5,23.1
  7,49,79,103.1,50.2,129.5,22.1
  8,49,80,110,79,149,81
  """

// An arm that rests for most of its 20 frames, with no slip.
pub const resting_arm = """
  frame,shoulder_x,shoulder_y,elbow_x,elbow_y,hand_x,hand_y
  1,51,80,90.4,125.2,101.9,164.5
  2,51,81,81.4,130.5,84.2,171.4
  3,49,79,88.4,125.2,100.9,162.5
  4,50,81,101.7,109.8,130.9,135
  5,51,79,109.4,88.8,147.4,97.5
  6,49,79,109,81,151,80
  7,49,79,109,79,149,79
  8,49,79,110,80,149,81
  9,51,81,109,79,151,79
  10,50,80,109,80,150,79
  11,49,80,109,80,150,81
  12,51,79,111,81,151,80
  13,49,80,110,80,150,81
  14,50,79,110,80,151,79
  15,49,80,109,81,150,80
  16,49,81,110,80,150,81
  17,49,80,109,81,149,81
  18,49,79,109,80,150,81
  19,50,81,109.4,88.8,147.4,98.5
  20,51,80,102.7,107.8,131.9,135
  21,49,80,90.4,126.2,100.9,162.5
  22,50,80,83.4,131.5,84.2,170.4
  """

// An arm whose forearm points toward the camera and away. No bone turns.
pub const pointing_arm = """
  frame,shoulder_x,shoulder_y,elbow_x,elbow_y,hand_x,hand_y
  1,50,80,50,140,67.5,140
  2,50,80,50,140,75,140
  3,50,80,50,140,82.5,140
  4,50,80,50,140,88,140
  5,50,80,50,140,90,140
  6,50,80,50,140,88,140
  7,50,80,50,140,82.5,140
  8,50,80,50,140,75,140
  9,50,80,50,140,67.5,140
  10,50,80,50,140,62,140
  11,50,80,50,140,60,140
  12,50,80,50,140,62,140
  13,50,80,50,140,67.5,140
  14,50,80,50,140,75,140
  """

// The same arm, which goes on to wave after a long gap.
pub const pointing_then_waving_arm = """
  frame,shoulder_x,shoulder_y,elbow_x,elbow_y,hand_x,hand_y
  1,50,80,50,140,67.5,140
  2,50,80,50,140,75,140
  3,50,80,50,140,82.5,140
  4,50,80,50,140,88,140
  5,50,80,50,140,90,140
  6,50,80,50,140,88,140
  7,50,80,50,140,82.5,140
  8,50,80,50,140,75,140
  9,50,80,50,140,67.5,140
  10,50,80,50,140,62,140
  11,50,80,50,140,60,140
  12,50,80,50,140,62,140
  13,50,80,50,140,67.5,140
  14,50,80,50,140,75,140
  15,50,80,50,140,,
  16,50,80,50,140,,
  17,50,80,50,140,,
  18,50,80,50,140,,
  19,50,80,50,140,,
  20,50,80,107.3,62.3,140.3,39.7
  21,50,80,110,80,150,80
  22,50,80,107.3,97.8,140.2,120.6
  23,50,80,101.9,110.1,121.8,144.8
  24,50,80,99.2,114.3,113.1,151.8
  25,50,80,101.8,110.2,121.5,145.1
  26,50,80,107.2,98.1,140,121.1
  27,50,80,110,80,150,80
  28,50,80,107.2,61.8,139.8,38.7
  29,50,80,101.6,49.4,120.8,14.3
  30,50,80,98.8,45.1,111.8,7.3
  31,50,80,101.5,49.2,120.5,14
  32,50,80,107.1,61.6,139.6,38.2
  33,50,80,110,80,150,80
  """

// A walker whose hips are seen from the side, and pass each other twice in each stride.
pub const side_on_walker = """
  frame,pelvis_x,pelvis_y,neck_x,neck_y,left_hip_x,left_hip_y,left_knee_x,left_knee_y,right_hip_x,right_hip_y,right_knee_x,right_knee_y
  1,105,100,105,40,110.9,100,123,148.5,99.1,100,87,148.5
  2,110,100,110,40,119.4,100,138.6,146.2,100.6,100,81.4,146.2
  3,115,100,115,40,126.5,100,149.7,144.3,103.5,100,80.3,144.3
  4,120,100,120,40,131.9,100,155.7,144,108.1,100,84.3,144
  5,125,100,125,40,135.5,100,156.6,145.3,114.5,100,93.4,145.3
  6,130,100,130,40,137.4,100,152.7,147.6,122.6,100,107.3,147.6
  7,135,100,135,40,138.3,100,145,149.5,131.7,100,125,149.5
  8,140,100,140,40,138.6,100,135.7,149.9,141.4,100,144.3,149.9
  9,145,100,145,40,139.1,100,127,148.5,150.9,100,163,148.5
  10,150,100,150,40,140.6,100,121.4,146.2,159.4,100,178.6,146.2
  11,155,100,155,40,143.5,100,120.3,144.3,166.5,100,189.7,144.3
  12,160,100,160,40,148.1,100,124.3,144,171.9,100,195.7,144
  13,165,100,165,40,154.5,100,133.4,145.3,175.5,100,196.6,145.3
  14,170,100,170,40,162.6,100,147.3,147.6,177.4,100,192.7,147.6
  15,175,100,175,40,171.7,100,165,149.5,178.3,100,185,149.5
  16,180,100,180,40,181.4,100,184.3,149.9,178.6,100,175.7,149.9
  17,185,100,185,40,190.9,100,203,148.5,179.1,100,167,148.5
  18,190,100,190,40,199.4,100,218.6,146.2,180.6,100,161.4,146.2
  """

// A waving arm, whose hand is at the origin in frames 7 and 8.
pub const arm_with_lost_hand = """
  frame,shoulder_x,shoulder_y,elbow_x,elbow_y,hand_x,hand_y
  1,50,80,107.3,62.3,140.3,39.7
  2,50,80,110,80,150,80
  3,50,80,107.3,97.7,140.3,120.3
  4,50,80,102.1,109.8,122.4,144.3
  5,50,80,99.5,113.9,114,151.2
  6,50,80,102.1,109.8,122.4,144.3
  7,50,80,107.3,97.7,0,0
  8,50,80,110,80,0,0
  9,50,80,107.3,62.3,140.3,39.7
  10,50,80,102.1,50.2,122.4,15.7
  11,50,80,99.5,46.1,114,8.8
  12,50,80,102.1,50.2,122.4,15.7
  13,50,80,107.3,62.3,140.3,39.7
  14,50,80,110,80,150,80
  15,50,80,107.3,97.7,,
  """

// A forearm of 40 that's traced at 19, 20, 80 and 81, and a finger of 1 that's traced at 0.
pub const arm_at_the_limits = """
  frame,shoulder_x,shoulder_y,elbow_x,elbow_y,hand_x,hand_y,finger_x,finger_y
  1,50,80,80,132,120,132,120,133
  2,50,80,72,136,112,136,112,137
  3,50,80,63,139,103,139,103,140
  4,50,80,54,140,94,140,94,141
  5,50,80,47,140,82,140,82,141
  6,50,80,41,139,69,139,69,140
  7,50,80,38,139,58,139,58,140
  8,50,80,36,138,55,138,55,139
  9,50,80,38,139,58,139,58,140
  10,50,80,41,139,69,139,69,140
  11,50,80,47,140,82,140,82,141
  12,50,80,54,140,94,140,94,141
  13,50,80,63,139,103,139,103,139
  14,50,80,72,136,112,136,112,136
  15,50,80,80,132,120,132,120,133
  16,50,80,87,127,137,127,137,128
  17,50,80,93,122,159,122,159,123
  18,50,80,97,118,177,118,177,119
  19,50,80,99,115,180,115,180,116
  20,50,80,100,114,180,114,180,115
  21,50,80,99,115,165,115,165,116
  22,50,80,97,118,147,118,147,119
  23,50,80,93,122,133,122,133,123
  24,50,80,87,127,127,127,127,128
  25,50,80,80,132,120,132,120,133
  26,50,80,72,136,112,136,112,137
  """

// An arm that waves, and after a long gap waves again as its forearm points at the camera.
pub const waving_then_pointing_arm = """
  frame,shoulder_x,shoulder_y,elbow_x,elbow_y,hand_x,hand_y
  1,50,80,107.3,62.3,140.3,39.7
  2,50,80,110,80,150,80
  3,50,80,107.3,97.7,140.3,120.3
  4,50,80,102.1,109.8,122.4,144.3
  5,50,80,99.5,113.9,114,151.2
  6,50,80,102.1,109.8,122.4,144.3
  7,50,80,107.3,97.7,140.3,120.3
  8,50,80,110,80,150,80
  9,50,80,107.3,62.3,140.3,39.7
  10,50,80,102.1,50.2,122.4,15.7
  11,50,80,99.5,46.1,114,8.8
  12,50,80,102.1,50.2,122.4,15.7
  13,50,80,107.3,62.3,140.3,39.7
  14,50,80,110,80,150,80
  15,50,80,110,80,,
  16,50,80,110,80,,
  17,50,80,110,80,,
  18,50,80,110,80,,
  19,50,80,110,80,,
  20,50,80,107.3,62.3,140.3,39.7
  21,50,80,110,80,150,80
  22,50,80,107.2,98,140.1,120.8
  23,50,80,101.8,110.3,121.3,145.2
  24,50,80,99,114.7,112.3,152.4
  25,50,80,101.6,110.7,115.9,137.1
  26,50,80,107.1,98.4,121.7,108.9
  27,50,80,110,80,122,80
  28,50,80,107,61.4,121.6,50.7
  29,50,80,101.1,48.6,114.7,21.8
  30,50,80,98.1,44.2,109.6,5.8
  31,50,80,100.9,48.2,118.5,12.3
  32,50,80,106.9,60.9,138.8,36.8
  33,50,80,110,80,150,80
  """

// An arm that swings evenly, once in every 12 frames.
pub const even_arm = """
  frame,shoulder_x,shoulder_y,elbow_x,elbow_y,hand_x,hand_y
  1,200,100,217.73,157.32,251.39,178.93
  2,200,100,200,160,215.58,196.84
  3,200,100,182.27,157.32,174.32,196.52
  4,200,100,170.21,152.08,146.34,184.18
  5,200,100,166.12,149.52,137.43,177.39
  6,200,100,170.21,152.08,146.34,184.18
  7,200,100,182.27,157.32,174.32,196.52
  8,200,100,200,160,215.58,196.84
  9,200,100,217.73,157.32,251.39,178.93
  10,200,100,229.79,152.08,269.45,157.33
  11,200,100,233.88,149.52,273.86,148.35
  12,200,100,229.79,152.08,269.45,157.33
  13,200,100,217.73,157.32,251.39,178.93
  14,200,100,200,160,215.58,196.84
  15,200,100,182.27,157.32,174.32,196.52
  16,200,100,170.21,152.08,146.34,184.18
  17,200,100,166.12,149.52,137.43,177.39
  18,200,100,170.21,152.08,146.34,184.18
  19,200,100,182.27,157.32,174.32,196.52
  20,200,100,200,160,215.58,196.84
  """

// The same swing, which travels 3 right and a half up in each frame.
pub const climbing_arm = """
  frame,shoulder_x,shoulder_y,elbow_x,elbow_y,hand_x,hand_y
  1,200,100,217.73,157.32,251.39,178.93
  2,203,99.5,203,159.5,218.58,196.34
  3,206,99,188.27,156.32,180.32,195.52
  4,209,98.5,179.21,150.58,155.34,182.68
  5,212,98,178.12,147.52,149.43,175.39
  6,215,97.5,185.21,149.58,161.34,181.68
  7,218,97,200.27,154.32,192.32,193.52
  8,221,96.5,221,156.5,236.58,193.34
  9,224,96,241.73,153.32,275.39,174.93
  10,227,95.5,256.79,147.58,296.45,152.83
  11,230,95,263.88,144.52,303.86,143.35
  12,233,94.5,262.79,146.58,302.45,151.83
  13,236,94,253.73,151.32,287.39,172.93
  14,239,93.5,239,153.5,254.58,190.34
  15,242,93,224.27,150.32,216.32,189.52
  16,245,92.5,215.21,144.58,191.34,176.68
  17,248,92,214.12,141.52,185.43,169.39
  18,251,91.5,221.21,143.58,197.34,175.68
  19,254,91,236.27,148.32,228.32,187.52
  20,257,90.5,257,150.5,272.58,187.34
  """

// A swing of 16 frames that travels left and up, and whose hand is missing in frame 110.
pub const retreating_arm = """
  frame,shoulder_x,shoulder_y,elbow_x,elbow_y,hand_x,hand_y
  101,200,100,213.66,158.43,243.95,184.55
  102,197.5,99.75,197.5,159.75,213.08,196.59
  103,195,99.5,181.34,157.93,178.98,197.86
  104,192.5,99.25,167.8,153.93,150.46,189.97
  105,190,99,158.42,150.02,132.39,180.38
  106,187.5,98.75,153.62,148.27,124.93,176.14
  107,185,98.5,153.42,149.52,127.39,179.88
  108,182.5,98.25,157.8,152.93,140.46,188.97
  109,180,98,166.34,156.43,163.98,196.36
  110,177.5,97.75,177.5,157.75,,
  111,175,97.5,188.66,155.93,218.95,182.05
  112,172.5,97.25,197.2,151.93,235.14,164.6
  113,170,97,201.58,148.02,241.51,150.5
  114,167.5,96.75,201.38,146.27,241.36,145.1
  115,165,96.5,196.58,147.52,236.51,150
  116,162.5,96.25,187.2,150.93,225.14,163.6
  117,160,96,173.66,154.43,203.95,180.55
  118,157.5,95.75,157.5,155.75,173.08,192.59
  119,155,95.5,141.34,153.93,138.98,193.86
  120,152.5,95.25,127.8,149.93,110.46,185.97
  121,150,95,118.42,146.02,92.39,176.38
  122,147.5,94.75,113.62,144.27,84.93,172.14
  """

// A walker whose stride takes 26 frames, with jitter of about 1% of its height.
pub const shaky_walker = """
  frame,hip_x,hip_y,neck_x,neck_y,head_x,head_y,lknee_x,lknee_y,lfoot_x,lfoot_y,rknee_x,rknee_y,rfoot_x,rfoot_y,elbow_x,elbow_y,hand_x,hand_y
  41,353.2,-89.1,355.7,-150.5,358.5,-172.7,372.3,-39.6,340.9,-0.2,395.6,-57.2,388.4,-6.3,369.2,-124.8,395.7,-108.3
  42,358.2,-91.3,361.9,-149.6,366.4,-167.4,374.5,-37.2,338,-0.9,401.3,-56.8,396.5,-1,372.8,-120,398.4,-106.5
  43,363.4,-89.2,361.9,-149.1,369,-168.5,374.1,-36.7,341.1,-0.6,402.2,-54.9,395.7,2,380.2,-120,404.1,-107.6
  44,366.8,-90.7,368.1,-147.2,370.8,-169.2,380.6,-39.7,338.6,1,408,-54.9,395.7,2,383.2,-117.5,404.6,-105.7
  45,372,-88,371.1,-149.1,376.3,-168.1,377.5,-39.1,339.3,-1.7,410.3,-52.7,396,2.3,386.3,-120.2,408.2,-104.3
  46,375.8,-88.8,376.7,-150.4,380.9,-170.8,379.8,-37.3,342,0,413.8,-48.8,396.6,-1.1,388.3,-120.3,409.9,-100.5
  47,381.7,-90.2,378,-151.9,384,-170.8,389.2,-38.9,344.1,-6,413.1,-51.4,395.5,0.4,387.8,-118.3,409.3,-99.6
  48,381.7,-94.2,385.4,-154.8,388.6,-173.2,398.3,-41,354.5,-9.1,416.4,-51.6,399,-1.9,392,-121.8,405.1,-96.2
  49,387.2,-94.9,388.4,-154,394.3,-173.4,408.5,-47.5,366,-12.9,417.2,-53.5,394.6,-1.5,390.4,-121.5,402.7,-101
  50,393.4,-92.9,393.9,-155.6,396.7,-175.2,419.8,-47.4,381.3,-14.8,422.1,-46.6,393,-1.1,391.2,-121.4,403.9,-97
  51,393.9,-94.4,395.3,-157.3,398.5,-171.7,430,-55.3,396.2,-10.6,420.8,-47.9,394.8,-1.3,389.3,-122.2,400.9,-95.8
  52,396.2,-95.4,403.3,-153.1,404.1,-175.2,438.2,-60.1,409,-15.1,422.6,-44.6,395.5,1.6,391.7,-123.4,398.9,-95.1
  53,401.7,-92.5,404.8,-154.8,406.9,-173.8,446,-59.7,426.6,-12.4,426.2,-45.4,395.8,0.6,393.1,-122.2,399.2,-95.9
  54,406.2,-95.1,408.9,-152.3,412.7,-173.5,450.3,-59.6,434.7,-7.6,428.3,-41.6,392.7,-0.3,395,-121.8,394.7,-95.1
  55,411.7,-95.4,414.1,-148.6,415.7,-168.8,452.1,-58.5,443,-4.8,434.3,-40.6,396.6,-1.1,400.7,-121,397.2,-94.6
  56,414.5,-90.5,417.4,-147.1,419.8,-173.8,452.4,-53,448.9,-2.5,433.6,-39.4,397.9,1.2,402.7,-120.3,401.4,-96
  57,419.5,-86.6,422.6,-148.6,425.7,-170,457.3,-48,447.5,-2.6,437.1,-39.5,392.9,-1.3,404.5,-120.9,405.6,-91.8
  58,425,-88.7,422.1,-147.1,430.6,-167.9,462.7,-50.8,446.9,3.6,434.2,-37.8,395.6,0.4,407.8,-117.4,409.5,-91.6
  59,427.2,-89.9,428.1,-148.1,432.4,-167.8,464.6,-52,447.4,-1.2,434.9,-37,395.8,-1.5,418.1,-123.5,418.6,-92.4
  60,428.1,-87.6,431.3,-152.7,432.6,-169.8,468.7,-51.7,447.3,-0.4,441.5,-37.5,397.5,-6.9,423,-123.4,427.8,-92.6
  61,434.8,-91.7,433.9,-153.8,440.8,-172.1,467.4,-51.8,447,-1.3,449.2,-36.8,407.5,-9.2,429.3,-120.9,437.1,-92.7
  62,439,-92.3,439.9,-155.3,445.9,-170.2,473.8,-49.2,446,-1.1,459.2,-41.3,417.4,-11.6,439.2,-119.6,448,-94.9
  63,442.1,-94.4,445.5,-153.2,451,-172.7,469.5,-49.4,447.2,2.5,477,-49.8,431.7,-12.7,446.8,-121.5,457.8,-99.6
  64,444.8,-91.9,445.8,-158.5,450.8,-173.7,474.7,-46.6,447.2,-0.9,481.5,-54.4,443.7,-13.5,452.5,-123.1,470.3,-99.1
  65,450.4,-96.1,454.1,-153.5,456.8,-173.7,474,-47.3,447.8,0.1,491.7,-58.8,462.3,-12.8,462,-127.1,480.1,-104
  66,455.8,-94.3,458.6,-153.5,459.5,-174.4,475.4,-47.4,447.9,-2.5,500.1,-58.3,478.6,-13.5,470.6,-122.6,487.5,-105.2
  67,459.6,-90.1,463.2,-155.1,465,-170.1,482.6,-41.7,448,0,505.6,-60,490.7,-9.6,474,-125,499.6,-109.7
  68,464.8,-92.5,469.6,-149.8,469.7,-168.4,483.9,-41.4,448.4,1.5,509.2,-61.6,499.8,-5.9,479.1,-124.8,502.9,-105.5
  69,469.1,-87.1,469.6,-149.3,473.9,-170.7,486.2,-40.2,445.7,1,508.9,-57.4,505.7,-3.7,484.7,-120.6,510.4,-107
  70,472,-90.7,475.1,-148.7,478.5,-166.4,490.4,-40,447.9,-3.1,513.8,-54,503.1,-2.8,491,-122.2,514,-107.1
  71,475.3,-88,479.9,-149.7,483.3,-169.1,488.8,-33.4,448.8,-0.6,517.3,-53.4,502.9,0,495.9,-119.5,514.7,-105.3
  72,483,-88.9,485.8,-149.5,487.9,-166.5,489.3,-36.4,446,-0.1,516.5,-51.3,504.6,-0.1,495.8,-119.1,518.2,-104.2
  73,486.7,-91.4,486.7,-150,493.2,-169.6,493.6,-37.9,450.6,-4.8,523.2,-49.5,504.7,-2,497.6,-121.6,516.4,-98.6
  74,489.2,-93.5,495,-151.7,494.2,-173.8,503.9,-40.4,460.6,-9.4,523.8,-50.6,506.6,1,498.5,-120.7,518.2,-101.5
  75,494.3,-93,497.5,-153.8,501.8,-170.6,515,-41.8,472.3,-13,526.6,-50.6,507.2,0.1,501.4,-124.2,518.3,-99.2
  76,498.2,-93.8,504.1,-155.5,506.8,-178.1,529.1,-48.9,489.8,-11.6,528.8,-44.9,506.9,1.7,499.9,-119.9,514.1,-96.9
  77,504,-96.1,510.5,-155.9,511.2,-172.9,538.3,-55.7,505.4,-12.1,528.1,-47.6,502.7,-0.5,501.6,-122.4,513.8,-97
  78,510.3,-93.6,512.8,-156.7,517.3,-173.4,547.4,-58.6,522,-9.9,532.8,-46.2,502.4,0,501.7,-126,510.9,-93.7
  79,516.6,-93.3,517.2,-153,522.2,-176.8,555.8,-63.6,536.9,-10.4,534.1,-46.4,504.1,1.4,505.4,-122.4,509.3,-95.9
  80,519.3,-91.9,522.4,-153.8,525.4,-173.9,563.7,-61.7,551,-7.7,537.7,-41.4,503.8,1.1,512,-123.4,509,-96.4
  """

pub const shaky_walker_bones = """
  hip,neck
  neck,head
  hip,lknee
  lknee,lfoot
  hip,rknee
  rknee,rfoot
  neck,elbow
  elbow,hand
  """
