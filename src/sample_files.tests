// Job files in each format, written out by hand so that they don't change with the code.

// This is README.md's example, as it's saved today.
pub const example_file = [
  `{"stet_version":3,"sketch":{"point_count":4,"steps":[`,
  `{"low":0,"high":1,"axis":"vertical","size":"medium"},`,
  `{"low":1,"high":2,"axis":"east_west","size":"medium"},`,
  `{"low":2,"high":3,"axis":"east_west","size":"medium"}],`,
  `"valves":[2],"couplings":[],"measurements":[`,
  `{"low":0,"high":1,"axis":"vertical","length":8000},`,
  `{"low":1,"high":3,"axis":"east_west","length":20000},`,
  `{"low":2,"high":3,"axis":"east_west","length":4500}],"blank_size":"medium"},`,
  `"stock":{"kind":"copper","elbows":[90,120,150],`,
  `"tee_runs":[[90,120,150],[90,120,150],[90,120,150]],`,
  `"tee_branches":[[90,90,90],[120,120,120],[150,150,150]],`,
  `"valves":[150,200,240],"sockets":[110,150,180],"couplings":[10,10,10],"reducers":[50,50,50],`,
  `"length":0}}`,
  "\n",
].join("")

// This is the same job from before there were stock lengths.
pub const example_in_second_format = [
  `{"stet_version":2,"sketch":{"point_count":4,"steps":[`,
  `{"low":0,"high":1,"axis":"vertical","size":"medium"},`,
  `{"low":1,"high":2,"axis":"east_west","size":"medium"},`,
  `{"low":2,"high":3,"axis":"east_west","size":"medium"}],`,
  `"valves":[2],"couplings":[],"measurements":[`,
  `{"low":0,"high":1,"axis":"vertical","length":8000},`,
  `{"low":1,"high":3,"axis":"east_west","length":20000},`,
  `{"low":2,"high":3,"axis":"east_west","length":4500}],"blank_size":"medium"},`,
  `"stock":{"kind":"copper","elbows":[90,120,150],`,
  `"tee_runs":[[90,120,150],[90,120,150],[90,120,150]],`,
  `"tee_branches":[[90,90,90],[120,120,120],[150,150,150]],`,
  `"valves":[150,200,240],"sockets":[110,150,180],"couplings":[10,10,10],"reducers":[50,50,50]}}`,
  "\n",
].join("")

// This is the same job from before there were sizes.
pub const example_in_first_format = [
  `{"sketch":{"point_count":4,"steps":[`,
  `{"low":0,"high":1,"axis":"vertical"},`,
  `{"low":1,"high":2,"axis":"east_west"},`,
  `{"low":2,"high":3,"axis":"east_west"}],`,
  `"valves":[2],"measurements":[`,
  `{"low":0,"high":1,"axis":"vertical","length":8000},`,
  `{"low":1,"high":3,"axis":"east_west","length":20000},`,
  `{"low":2,"high":3,"axis":"east_west","length":4500}]},`,
  `"stock":{"pipe":"copper_22",`,
  `"allowances":{"elbow":120,"tee_run":120,"tee_branch":120,"valve":200,"socket":150}}}`,
  "\n",
].join("")

// The example's figures are typical, so only these two would show an upgrade that lost them.
pub const own_figures_in_first_format = [
  `{"sketch":{"point_count":2,"steps":[{"low":0,"high":1,"axis":"vertical"}],"valves":[1],`,
  `"measurements":[{"low":0,"high":1,"axis":"vertical","length":160}]},`,
  `"stock":{"pipe":"steel_half",`,
  `"allowances":{"elbow":1,"tee_run":2,"tee_branch":3,"valve":4,"socket":5}}}`,
].join("")

pub const own_figures_in_second_format = [
  `{"stet_version":2,"sketch":{"point_count":1,"steps":[],"valves":[],"couplings":[],`,
  `"measurements":[],"blank_size":"small"},`,
  `"stock":{"kind":"metric_steel","elbows":[103,111,119],`,
  `"tee_runs":[[121,123,125],[127,132,134],[136,138,141]],`,
  `"tee_branches":[[161,163,165],[167,173,175],[177,179,181]],`,
  `"valves":[226,234,242],"sockets":[143,151,159],"couplings":[11,13,15],"reducers":[51,53,55]}}`,
].join("")
