import ./chunk { chunks_of }

test "each house stands in one piece" { expect chunks_of(each(Job.all).house().bricks).size == 1 }
