p, dd { margin: 0; font-size: 0.8125rem }
dl { display: block; margin: 0 }
dt { margin-top: 0.6rem; color: var(--cut); font: 600 0.8125rem var(--font-copy) }
