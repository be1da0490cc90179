// How a topic looks. Its color comes from the `data-topic` rules in style.css.
import icons { Icon }
import ../rules/story { StoryId, Topic }

pub view TopicIcon(topic: Topic) {
  match topic {
    :world => <Icon name={icons.globe}/>
    :politics => <Icon name={icons.landmark}/>
    :business => <Icon name={icons.trending_up}/>
    :science => <Icon name={icons.telescope}/>
    :sport => <Icon name={icons.trophy}/>
    :culture => <Icon name={icons.drama}/>
    :weather => <Icon name={icons.cloud_lightning}/>
    :local => <Icon name={icons.map_pin}/>
  }
}

// Stands in for a photograph. The story's id shapes the hills, so each story keeps its own picture.
pub view Picture(id: StoryId, topic: Topic, ...div) {
  live seed = Int(id).floor_mod(1000)

  <div data-topic={topic} aria-hidden="true" ...>
    <svg class="scene" viewBox="0 0 160 60" preserveAspectRatio="xMidYMid slice">
      <circle cx={45 + @seed * 37 % 75} cy={14 + @seed * 5 % 12} r={9 + @seed % 7}/>
      <path d="M0 {28 + @seed * 7 % 16} Q40 {14 + @seed * 11 % 34} 80 38 T160 {26 + @seed * 3 % 18} V60 H0Z"/>
      <path d="M0 {44 + @seed * 5 % 10} Q50 {34 + @seed * 13 % 26} 100 48 T160 {42 + @seed % 12} V60 H0Z"/>
    </svg>
    <span class="emblem"><TopicIcon topic={topic}/></span>
  </div>
}
