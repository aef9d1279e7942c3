// What the desk and the map count. Nothing here changes a World.
part of world

// How many crates are waiting for a porter in this town.
pub fn World.porter_backlog(self, town: Town) -> Int {
  porters.porter_backlog(town, @cargo, @routes)
}

pub fn World.whole_porter_backlog(self) -> Int { Town.all.sum(town => @porter_backlog(town)) }

pub fn World.train_backlog(self, platform: Platform) -> Int {
  traffic.train_backlog(platform, @cargo, @routes)
}

pub fn World.whole_train_backlog(self) -> Int {
  Platform.all().sum(platform => @train_backlog(platform))
}

pub fn World.is_stranded(self, train: Train) -> Bool { fleet.is_stranded(train, @plan) }

pub fn World.stranded_in(self, town: Town) -> Int {
  @railway.trains.count(train => train.town == town and @is_stranded(train))
}

// How many trains a project would leave with nowhere to go. This counts those that will only be
// stranded once they have come in, or been rebuilt.
pub fn World.would_strand(self, project: Project) -> Int {
  survey.count_losing_way_out(@railway.trains, @plan, @plan.after(project))
}

// How many it would give somewhere to go. One project can strand some trains and free others.
pub fn World.would_free(self, project: Project) -> Int {
  survey.count_losing_way_out(@railway.trains, @plan.after(project), @plan)
}
