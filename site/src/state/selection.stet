// The test that's open beside the board.

pub var test_id: Int? = none

pub fn show(id: Int) { @test_id = id }

pub fn close() { @test_id = none }
