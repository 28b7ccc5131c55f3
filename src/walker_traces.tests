// Traces of two walkers, and their bones.

// A walker whose hips are seen from the side, and pass each other twice in each stride.
pub const side_on_walker = """
  frame,pelvis_x,pelvis_y,neck_x,neck_y,left_hip_x,left_hip_y,left_knee_x,left_knee_y,right_hip_x,right_hip_y,right_knee_x,right_knee_y
  1,105,100,105,40,110.9,100,123,148.5,99.1,100,87,148.5
  2,110,100,110,40,119.4,100,138.6,146.2,100.6,100,81.4,146.2
  3,115,100,115,40,126.5,100,149.7,144.3,103.5,100,80.3,144.3
  4,120,100,120,40,131.9,100,155.7,144,108.1,100,84.3,144
  5,125,100,125,40,135.5,100,156.6,145.3,114.5,100,93.4,145.3
  6,130,100,130,40,137.4,100,152.7,147.6,122.6,100,107.3,147.6
  7,135,100,135,40,138.3,100,145,149.5,131.7,100,125,149.5
  8,140,100,140,40,138.6,100,135.7,149.9,141.4,100,144.3,149.9
  9,145,100,145,40,139.1,100,127,148.5,150.9,100,163,148.5
  10,150,100,150,40,140.6,100,121.4,146.2,159.4,100,178.6,146.2
  11,155,100,155,40,143.5,100,120.3,144.3,166.5,100,189.7,144.3
  12,160,100,160,40,148.1,100,124.3,144,171.9,100,195.7,144
  13,165,100,165,40,154.5,100,133.4,145.3,175.5,100,196.6,145.3
  14,170,100,170,40,162.6,100,147.3,147.6,177.4,100,192.7,147.6
  15,175,100,175,40,171.7,100,165,149.5,178.3,100,185,149.5
  16,180,100,180,40,181.4,100,184.3,149.9,178.6,100,175.7,149.9
  17,185,100,185,40,190.9,100,203,148.5,179.1,100,167,148.5
  18,190,100,190,40,199.4,100,218.6,146.2,180.6,100,161.4,146.2
  """

// The left hip's bones come in reverse order, and one is turned round.
pub const side_on_walker_bones = """
  pelvis,neck
  left_knee,left_hip
  pelvis,right_hip
  pelvis,left_hip
  right_hip,right_knee

  """

// A walker whose stride takes 26 frames, with jitter of about 1% of its height.
pub const shaky_walker = """
  frame,hip_x,hip_y,neck_x,neck_y,head_x,head_y,lknee_x,lknee_y,lfoot_x,lfoot_y,rknee_x,rknee_y,rfoot_x,rfoot_y,elbow_x,elbow_y,hand_x,hand_y
  41,353.2,-89.1,355.7,-150.5,358.5,-172.7,372.3,-39.6,340.9,-0.2,395.6,-57.2,388.4,-6.3,369.2,-124.8,395.7,-108.3
  42,358.2,-91.3,361.9,-149.6,366.4,-167.4,374.5,-37.2,338,-0.9,401.3,-56.8,396.5,-1,372.8,-120,398.4,-106.5
  43,363.4,-89.2,361.9,-149.1,369,-168.5,374.1,-36.7,341.1,-0.6,402.2,-54.9,395.7,2,380.2,-120,404.1,-107.6
  44,366.8,-90.7,368.1,-147.2,370.8,-169.2,380.6,-39.7,338.6,1,408,-54.9,395.7,2,383.2,-117.5,404.6,-105.7
  45,372,-88,371.1,-149.1,376.3,-168.1,377.5,-39.1,339.3,-1.7,410.3,-52.7,396,2.3,386.3,-120.2,408.2,-104.3
  46,375.8,-88.8,376.7,-150.4,380.9,-170.8,379.8,-37.3,342,0,413.8,-48.8,396.6,-1.1,388.3,-120.3,409.9,-100.5
  47,381.7,-90.2,378,-151.9,384,-170.8,389.2,-38.9,344.1,-6,413.1,-51.4,395.5,0.4,387.8,-118.3,409.3,-99.6
  48,381.7,-94.2,385.4,-154.8,388.6,-173.2,398.3,-41,354.5,-9.1,416.4,-51.6,399,-1.9,392,-121.8,405.1,-96.2
  49,387.2,-94.9,388.4,-154,394.3,-173.4,408.5,-47.5,366,-12.9,417.2,-53.5,394.6,-1.5,390.4,-121.5,402.7,-101
  50,393.4,-92.9,393.9,-155.6,396.7,-175.2,419.8,-47.4,381.3,-14.8,422.1,-46.6,393,-1.1,391.2,-121.4,403.9,-97
  51,393.9,-94.4,395.3,-157.3,398.5,-171.7,430,-55.3,396.2,-10.6,420.8,-47.9,394.8,-1.3,389.3,-122.2,400.9,-95.8
  52,396.2,-95.4,403.3,-153.1,404.1,-175.2,438.2,-60.1,409,-15.1,422.6,-44.6,395.5,1.6,391.7,-123.4,398.9,-95.1
  53,401.7,-92.5,404.8,-154.8,406.9,-173.8,446,-59.7,426.6,-12.4,426.2,-45.4,395.8,0.6,393.1,-122.2,399.2,-95.9
  54,406.2,-95.1,408.9,-152.3,412.7,-173.5,450.3,-59.6,434.7,-7.6,428.3,-41.6,392.7,-0.3,395,-121.8,394.7,-95.1
  55,411.7,-95.4,414.1,-148.6,415.7,-168.8,452.1,-58.5,443,-4.8,434.3,-40.6,396.6,-1.1,400.7,-121,397.2,-94.6
  56,414.5,-90.5,417.4,-147.1,419.8,-173.8,452.4,-53,448.9,-2.5,433.6,-39.4,397.9,1.2,402.7,-120.3,401.4,-96
  57,419.5,-86.6,422.6,-148.6,425.7,-170,457.3,-48,447.5,-2.6,437.1,-39.5,392.9,-1.3,404.5,-120.9,405.6,-91.8
  58,425,-88.7,422.1,-147.1,430.6,-167.9,462.7,-50.8,446.9,3.6,434.2,-37.8,395.6,0.4,407.8,-117.4,409.5,-91.6
  59,427.2,-89.9,428.1,-148.1,432.4,-167.8,464.6,-52,447.4,-1.2,434.9,-37,395.8,-1.5,418.1,-123.5,418.6,-92.4
  60,428.1,-87.6,431.3,-152.7,432.6,-169.8,468.7,-51.7,447.3,-0.4,441.5,-37.5,397.5,-6.9,423,-123.4,427.8,-92.6
  61,434.8,-91.7,433.9,-153.8,440.8,-172.1,467.4,-51.8,447,-1.3,449.2,-36.8,407.5,-9.2,429.3,-120.9,437.1,-92.7
  62,439,-92.3,439.9,-155.3,445.9,-170.2,473.8,-49.2,446,-1.1,459.2,-41.3,417.4,-11.6,439.2,-119.6,448,-94.9
  63,442.1,-94.4,445.5,-153.2,451,-172.7,469.5,-49.4,447.2,2.5,477,-49.8,431.7,-12.7,446.8,-121.5,457.8,-99.6
  64,444.8,-91.9,445.8,-158.5,450.8,-173.7,474.7,-46.6,447.2,-0.9,481.5,-54.4,443.7,-13.5,452.5,-123.1,470.3,-99.1
  65,450.4,-96.1,454.1,-153.5,456.8,-173.7,474,-47.3,447.8,0.1,491.7,-58.8,462.3,-12.8,462,-127.1,480.1,-104
  66,455.8,-94.3,458.6,-153.5,459.5,-174.4,475.4,-47.4,447.9,-2.5,500.1,-58.3,478.6,-13.5,470.6,-122.6,487.5,-105.2
  67,459.6,-90.1,463.2,-155.1,465,-170.1,482.6,-41.7,448,0,505.6,-60,490.7,-9.6,474,-125,499.6,-109.7
  68,464.8,-92.5,469.6,-149.8,469.7,-168.4,483.9,-41.4,448.4,1.5,509.2,-61.6,499.8,-5.9,479.1,-124.8,502.9,-105.5
  69,469.1,-87.1,469.6,-149.3,473.9,-170.7,486.2,-40.2,445.7,1,508.9,-57.4,505.7,-3.7,484.7,-120.6,510.4,-107
  70,472,-90.7,475.1,-148.7,478.5,-166.4,490.4,-40,447.9,-3.1,513.8,-54,503.1,-2.8,491,-122.2,514,-107.1
  71,475.3,-88,479.9,-149.7,483.3,-169.1,488.8,-33.4,448.8,-0.6,517.3,-53.4,502.9,0,495.9,-119.5,514.7,-105.3
  72,483,-88.9,485.8,-149.5,487.9,-166.5,489.3,-36.4,446,-0.1,516.5,-51.3,504.6,-0.1,495.8,-119.1,518.2,-104.2
  73,486.7,-91.4,486.7,-150,493.2,-169.6,493.6,-37.9,450.6,-4.8,523.2,-49.5,504.7,-2,497.6,-121.6,516.4,-98.6
  74,489.2,-93.5,495,-151.7,494.2,-173.8,503.9,-40.4,460.6,-9.4,523.8,-50.6,506.6,1,498.5,-120.7,518.2,-101.5
  75,494.3,-93,497.5,-153.8,501.8,-170.6,515,-41.8,472.3,-13,526.6,-50.6,507.2,0.1,501.4,-124.2,518.3,-99.2
  76,498.2,-93.8,504.1,-155.5,506.8,-178.1,529.1,-48.9,489.8,-11.6,528.8,-44.9,506.9,1.7,499.9,-119.9,514.1,-96.9
  77,504,-96.1,510.5,-155.9,511.2,-172.9,538.3,-55.7,505.4,-12.1,528.1,-47.6,502.7,-0.5,501.6,-122.4,513.8,-97
  78,510.3,-93.6,512.8,-156.7,517.3,-173.4,547.4,-58.6,522,-9.9,532.8,-46.2,502.4,0,501.7,-126,510.9,-93.7
  79,516.6,-93.3,517.2,-153,522.2,-176.8,555.8,-63.6,536.9,-10.4,534.1,-46.4,504.1,1.4,505.4,-122.4,509.3,-95.9
  80,519.3,-91.9,522.4,-153.8,525.4,-173.9,563.7,-61.7,551,-7.7,537.7,-41.4,503.8,1.1,512,-123.4,509,-96.4
  """

pub const shaky_walker_bones = """
  hip,neck
  neck,head
  hip,lknee
  lknee,lfoot
  hip,rknee
  rknee,rfoot
  neck,elbow
  elbow,hand
  """
