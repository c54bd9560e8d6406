<?xml version="1.0" encoding="UTF-8"?>
<SnowProfile xmlns="http://caaml.org/Schemas/SnowProfileIACS/v6.0.3">
  <timeRef><recordTime><TimeInstant>
    <timePosition>2026-12-21T09:30:00-07:00</timePosition>
  </TimeInstant></recordTime></timeRef>
  <locRef><name>North Bowl</name></locRef>
  <snowProfileResultsOf>
    <SnowProfileMeasurements dir="bottom up">
      <snowPackCond><hS><Components><height uom="cm">82</height></Components></hS></snowPackCond>
      <stratProfile>
        <Layer>
          <depthTop uom="cm">17</depthTop><thickness uom="cm">17</thickness>
          <grainFormPrimary>DH</grainFormPrimary><hardness uom="">4F</hardness>
        </Layer>
        <Layer>
          <depthTop uom="cm">19</depthTop><thickness uom="cm">2</thickness>
          <grainFormPrimary>MFcr</grainFormPrimary><hardness uom="">K</hardness>
        </Layer>
        <Layer>
          <depthTop uom="cm">37</depthTop><thickness uom="cm">18</thickness>
          <grainFormPrimary>RG</grainFormPrimary><hardness uom="">1F+</hardness>
        </Layer>
        <Layer>
          <depthTop uom="cm">60</depthTop><thickness uom="cm">23</thickness>
          <grainFormPrimary>DF</grainFormPrimary><hardness uom="">4F+</hardness>
        </Layer>
        <Layer>
          <depthTop uom="cm">82</depthTop><thickness uom="cm">22</thickness>
          <grainFormPrimary>PP</grainFormPrimary><hardness uom="">F</hardness>
        </Layer>
      </stratProfile>
      <stbTests>
        <ExtColumnTest><noFailure/></ExtColumnTest>
      </stbTests>
    </SnowProfileMeasurements>
  </snowProfileResultsOf>
</SnowProfile>
