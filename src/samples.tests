// Toys that several modules' tests share.
import ./train { Train }

//  A 12 >< B 16 == C 8 >< E 15
//                  ><
//                  D 12
//
// A turn takes 12 steps for A, 16 for B and C, 24 for D and 30 for E.
pub fn sample_train() -> Train {
  var train = Train.new(12)
  train.add_meshed(0, :right, 16)
  train.add_on_shaft(1, :right, 8)
  train.add_meshed(2, :bottom, 12)
  train.add_meshed(2, :right, 15)
  train
}
